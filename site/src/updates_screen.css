.cover { font-weight: 400 }

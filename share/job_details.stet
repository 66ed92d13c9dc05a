// What a resident says about a job.
import ./words { Title }

pub table Kind | label: Str {
  repairs      | "Repairs"
  garden       | "Garden"
  plumbing     | "Plumbing"
  electrical   | "Electrical"
  painting     | "Painting"
  lifting      | "Lifting"
  other        | "Other"
}

pub type Description = Text where it.char_count() <= 1_000, "Keep this to 1,000 characters."

pub data JobDetails { title: Title, kind: Kind = :repairs, description: Description = "" }

// Small views that several screens draw.
import icons { Icon }
import ../../share/job_details { Kind }

pub table icon_for(kind: Kind) -> icons.Drawing {
  :repairs    => icons.hammer
  :garden     => icons.sprout
  :plumbing   => icons.droplets
  :electrical => icons.lightbulb
  :painting   => icons.paint_roller
  :lifting    => icons.sofa
  :other      => icons.wrench
}

pub view KindTile(kind: Kind) {
  <span class="tile kind-{kind.name}" role="img" aria-label="{kind.label} job">
    <Icon name={icon_for(kind)}/>
  </span>
}

// What a list shows when it has no rows.
pub view Empty(icon: icons.Drawing, heading: Str, children: view()) {
  <div class="empty"><Icon name={icon}/><h3>{heading}</h3><p>children()</p></div>
}

// Small views that several screens draw.
import icons { Icon }
import ../../share/job_details { Kind }
import ../../src/visit { Stage }

pub table icon_for(kind: Kind) -> icons.Drawing {
  :repairs    => icons.hammer
  :garden     => icons.sprout
  :plumbing   => icons.droplets
  :electrical => icons.lightbulb
  :painting   => icons.paint_roller
  :lifting    => icons.sofa
  :other      => icons.wrench
}

pub view KindTile(kind: Kind) {
  <span class="tile kind-{kind.name}" role="img" aria-label="{kind.label} job">
    <Icon name={icon_for(kind)}/>
  </span>
}

// What a list shows when it has no rows.
pub view Empty(icon: icons.Drawing, heading: Str, children: view()) {
  <div class="empty"><Icon name={icon}/><h3>{heading}</h3><p>children()</p></div>
}

pub view StageBadge(stage: Stage) {
  match stage {
    :upcoming => <span class="badge primary">"Coming up"</span>
    :under_way => <span class="badge warning">"On the street now"</span>
    :over => <span class="badge">"Over"</span>
    :called_off => <span class="badge danger">"Called off"</span>
  }
}

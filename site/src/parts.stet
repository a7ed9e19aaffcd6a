// Small pieces that several screens draw.
import ../../share/direction { isolated }
import ../../src/departments { Label }
import ../../src/records { Stage }
import ../../src/roles { Role }

// A department's name, after a square of the color in which its days are drawn.
pub view DepartmentTag(department: Label) {
  <span class="department color-{department.color}"><bdi>{department.name}</bdi></span>
}

pub fn describe_position(role: Role, department: Label?) -> Text {
  match role {
    :head => "Head of {isolated(department?.name else "no department")}"
    :developer => "Developer"
    :lead => "Web team lead"
  }
}

pub view StageBadge(stage: Stage) {
  <span class="badge {tone(stage)}">{describe_stage(stage)}</span>
}

pub table describe_stage(stage: Stage) -> Str {
  :unpriced  => "Waiting for a price"
  :open      => "Open for pledges"
  :queued    => "In the queue"
  :building  => "Being built"
  :shipped   => "Shipped"
  :closed    => "Closed"
  :abandoned => "Abandoned"
  :merged    => "Merged"
}

table tone(stage: Stage) -> Literal {
  :unpriced                        => "warning"
  :open                            => "primary"
  :queued or :building or :shipped => "success"
  :closed or :merged               => ""
  :abandoned                       => "danger"
}

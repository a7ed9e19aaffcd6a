// Small pieces that several screens draw.
import ../../src/departments { Label }

// A department's name, after a square of the color in which its days are drawn.
pub view DepartmentTag(department: Label) {
  <span class="department color-{department.color}">{department.name}</span>
}

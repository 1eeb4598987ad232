import ./paint { Swatch }
import ./today_marks

pub view Legend() {
  <ul class="legend" aria-label="Legend">
    <li><Swatch texture={:productive}/>"Productive"</li>
    <li><Swatch texture={:overhead}/>"Overhead: learning or switching"</li>
    <li><Swatch texture={:waiting}/>"Wasted: earlier work isn’t ready"</li>
    <li><Swatch texture={:unused}/>"Wasted: nothing for them to do"</li>
    if today_marks.is_in_grid { <li><span class="today-key"></span>"Today"</li> }
  </ul>
}

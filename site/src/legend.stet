// A key to the drawing.
import icons { Icon }
import ./session

pub view Legend() {
  <ul aria-label="Key">
    <li><i class="wanted"></i>"Coming out"</li>
    <li><i class="shifted"></i>"Moved aside"</li>
    <li><i class="wheeled"></i>"Has wheels"</li>
    <li><i class="pinned"><Icon name={icons.pin}/></i>"Pinned"</li>
    <li><i class="fragile"></i>"Weak floor"</li>
    if session.current.room.person > 0 { <li><i class="person"></i>"Stand here"</li> }
  </ul>
}

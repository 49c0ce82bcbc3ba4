// The reminder of the controls, in the menu and the pause. controls.stet and app.stet act on them.
import widgets/shortcuts { KeyCaps }

pub view Keys() {
  <div class="keys">
    <ul>
      <li><KeyCaps keys="up"/><KeyCaps keys="down"/>"walk"</li>
      <li><KeyCaps keys="left"/><KeyCaps keys="right"/>"turn"</li>
      <li><KeyCaps keys="space"/>"lower or lift her trunk"</li>
      <li><KeyCaps keys="c"/>"open the chart"</li>
    </ul>
    <p>"To lead her by mouse or finger, press and hold where she should go."</p>
  </div>
}

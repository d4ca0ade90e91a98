// The instructions, which the first screen and the pause share.

pub view Help() {
  <dl class="help">
    <dt><kbd>"↑"</kbd><kbd>"↓"</kbd></dt>
    <dd>"Hold to drive, let go to brake, tap to nudge. Or drag the lever."</dd>
    <dt><kbd>"Shift"</kbd></dt>
    <dd>"Hold with an arrow to slow to a crawl."</dd>
    <dt><kbd>"W"</kbd><kbd>"S"</kbd></dt>
    <dd>"Inch up or Inch down, by 10 mm. An open gate shuts, and then reopens."</dd>
    <dt><kbd>"Space"</kbd></dt>
    <dd>"Open or shut the gate, once the bouncing has died down."</dd>
    <dt><span class="sample">"±30 mm"</span></dt>
    <dd>"The biggest step that a guest will cross. Closer earns more."</dd>
    <dt><span class="sample patience">"1:30"</span></dt>
    <dd>"The patience that a guest has left. The discs by each floor show it too."</dd>
  </dl>
}

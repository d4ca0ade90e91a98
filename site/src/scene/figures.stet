// Each kind of guest, drawn facing right with the middle of their party at the origin.
import ../rules/guests { Guest, Kind }

// How much floor a guest takes up, with their things.
pub table footprint(kind: Kind) -> F64 {
  :child                  => 48.0
  :stroller or :hurried   => 62.0
  :sleepwalker            => 76.0
  :dowager or :wheelchair => 100.0
  :porter or :tea_cart    => 128.0
  :piano                  => 176.0
}

// How far a guest's head is behind the middle of their party, and how high it reaches.
pub table head(kind: Kind) -> (F64, F64) {
  :child               => (0.0, 114.0)
  :hurried             => (-10.0, 163.0)
  :stroller            => (0.0, 174.0)
  :sleepwalker         => (14.0, 167.0)
  :dowager             => (20.0, 168.0)
  :wheelchair          => (14.0, 138.0)
  :porter or :tea_cart => (44.0, 167.0)
  :piano               => (68.0, 167.0)
}

const skins: List<Literal> = ["#f2c9a3", "#8d5a3b", "#e0ac7e", "#b57a50", "#f6d5b8"]
const cloths: List<Literal> = ["#4f8fba", "#c9884a", "#7fa55c", "#b96a9a", "#5fb0a5", "#d3b458"]

// A guest's colors come from their name, so they look the same in every shift.
pub view Figure(kind: Kind, name: Str, tea_percent: Int = 100, sleep: Int = guests.clunks_to_wake) {
  live seed = name.bytes.sum(byte => Int(byte))

  <g
    class="figure"
    style.--skin={skins[@seed % skins.size]}
    style.--cloth={cloths[@seed % cloths.size]}
  >
    match kind {
      :stroller => <Stroller/>
      :child => <Child/>
      :hurried => <Hurried/>
      :dowager => <Dowager/>
      :porter => <Porter/>
      :tea_cart => <TeaCart tea_percent={tea_percent}/>
      :wheelchair => <Wheelchair/>
      :sleepwalker => <Sleepwalker sleep={sleep}/>
      :piano => <PianoMover/>
    }
  </g>
}

view Head(y: Int = -148, is_asleep: Bool = false) {
  <g transform="translate(0 {y})">
    <circle class="skin" r="14.5"/>
    <path class="skin" d="M 12 -4 l 6 7 l -6 2 Z"/>
    <path class="hair" d="M -11 10 A 15 15 0 0 1 9 -12 Q -3 -7 -5 3 Z"/>
    if is_asleep {
      <path class="lid" d="M 4 -2 q 3 3 6 0"/>
    } else {
      <circle cx="7" cy="-2" r="1.8"/>
    }
  </g>
}

// `arm` is a path from the shoulder.
view Person(coat: Literal, arm: Literal = "l 2 46", is_asleep: Bool = false) {
  <g style.--coat={coat}>
    <path class="leg" d="M -4 -74 V -5 h 6"/>
    <path class="leg other" d="M 5 -74 V -5 h 6"/>
    <path class="coat" d="M -15 -124 q 15 -17 30 0 l 3 60 h -36 Z"/>
    <Head is_asleep={is_asleep}/>
    <path class="arm" d="M 0 -120 {arm}"/>
  </g>
}

view Stroller() {
  <Person coat="var(--cloth)"/>
  <path class="dark" d="M -21 -156 v -4 h 8 a 13 15 0 0 1 26 0 h 8 v 4 Z"/>
}

view Child() {
  <g transform="scale(0.68)">
    <path class="stick" d="M 30 -96 V -134"/>
    <circle class="red" cx="30" cy="-142" r="12"/>
    <Person coat="var(--cloth)" arm="l 10 26 l 18 -6"/>
    <path class="white" d="M -16 -156 q 16 -24 32 0 Z"/>
  </g>
}

view Hurried() {
  <g transform="skewX(-4)">
    <Person coat="#8792a3"/>
    <path class="red" d="M 11 -130 l 8 26 l -7 6 Z"/>
    <rect class="leather" x="-17" y="-68" width="42" height="29" rx="3"/>
  </g>
}

view Dowager() {
  <g transform="translate(-20 0)" style.--coat="#8b5aa8">
    <path class="coat" d="M -14 -124 q 14 -15 28 0 l -2 36 l 15 88 h -56 l 17 -88 Z"/>
    <Head/>
    <path class="pearls" d="M -9 -130 q 12 22 21 2"/>
    <path class="white" d="M -4 -164 q -14 -26 -32 -14 q 16 2 22 16 Z"/>
    <path class="coat" d="M -28 -154 q 28 -26 56 -4 Z"/>
    <path class="arm" d="M 0 -118 l 6 26 l 16 2"/>
    <path class="stick" d="M 24 -90 Q 32 -50 56 -40"/>
  </g>
  <path class="stick" d="M 16 0 V -24 H 34 V 0 M 14 -26 l -6 -12"/>
  for i, (x, y, r) in [
    (16, -24, 8), (32, -27, 11), (40, -43, 8), (7, -40, 5), (16, -3, 4), (34, -3, 4),
  ]
      key i {
    <circle class="white" cx={x} cy={y} r={r}/>
  }
  <circle cx="49" cy="-42" r="2.2"/>
}

view Casters(left: Int, right: Int) {
  <circle class="caster" cx={left} cy="-7" r="6"/>
  <circle class="caster" cx={right} cy="-7" r="6"/>
}

view Porter() {
  <g transform="translate(-44 0)">
    <Person coat="#2f7d63" arm="l 10 22 l 20 0"/>
    <path class="dark" d="M -14 -156 v -11 h 27 v 7 l 10 4 Z"/>
  </g>
  <rect class="leather" x="-10" y="-62" width="72" height="44" rx="4"/>
  <rect class="cloth" x="-8" y="-98" width="64" height="35" rx="4"/>
  <rect class="red" x="0" y="-124" width="44" height="25" rx="4"/>
  <path class="strap" d="M 8 -124 V -18 M 38 -124 V -18"/>
  <path class="tube" d="M -14 -108 V -16 H 64"/>
  <Casters left={-4} right={54}/>
}

view TeaCart(tea_percent: Int) {
  live spilled = F64(100 - tea_percent)

  <g transform="translate(-44 0)">
    <Person coat="#39404f" arm="l 10 24 l 20 6"/>
    <path class="white" d="M 9 -120 h 7 l 5 66 h -14 Z M -12 -159 q 10 -14 22 -2 Z"/>
  </g>
  <path class="tube" d="M -16 -92 l 8 14 V -14 H 58 V -78"/>
  <path class="white" d="M -10 -80 h 72 v 30 l -12 -6 l -12 6 l -12 -6 l -12 6 l -12 -6 l -12 6 Z"/>
  <ellipse class="tea" cx="30" cy="-79" rx={@spilled.sqrt() * 3.0} ry="3"/>
  <path class="tea" d="M 34 -79 h 7 v {@spilled * 0.7} h -7 Z"/>
  <path
    class="china"
    d="M 6 -81 q -14 -22 6 -26 l 4 -5 l 4 5 q 10 2 11 12 l 11 -10 l -4 16 l -12 8 Z"
  />
  <path class="china" d="M 45 -91 h 14 q 0 10 -7 10 q -7 0 -7 -10"/>
  <path class="cake" d="M 10 -17 v -14 q 15 -10 30 0 v 14 Z"/>
  <Casters left={-4} right={54}/>
}

view Wheelchair() {
  <g transform="translate(-14 0)" style.--coat="var(--cloth)">
    <path class="tube" d="M -30 -100 h 10 l 4 52 H 34 l 8 36 h 16"/>
    <path class="lap" d="M 0 -58 H 34 l 9 38 h 8"/>
    <path class="coat" d="M -15 -100 q 15 -16 30 0 l 2 48 h -30 Z"/>
    <Head y={-123}/>
    <circle class="tire" cy="-32" r="30"/>
    <path class="stick" d="M -29 -32 H 29 M 0 -61 V -3 M -20 -52 L 20 -12 M 20 -52 L -20 -12"/>
    <path class="arm" d="M -1 -96 l -2 22 l 16 12"/>
    <circle class="caster" cx="42" cy="-7" r="6"/>
  </g>
}

view Sleepwalker(sleep: Int) {
  <g transform="translate(-14 0)">
    <Person
      coat="#b9d3ec"
      arm={if sleep > 0 { "l 44 -2" } else { "l 10 24 l 8 -30" }}
      is_asleep={sleep > 0}
    />
    <path class="gown" d="M -18 -68 h 36 l 3 46 h -42 Z"/>
    <path class="red" d="M 13 -156 q -8 -26 -34 -10 l -12 24 l 18 -8 Z"/>
    <circle class="white" cx="-33" cy="-140" r="5"/>
    <g transform={if sleep > 0 { "translate(44 -108)" } else { "translate(36 -26)" }}>
      for i, (x, y, r) in [(0, 0, 7), (-6, -6, 3), (6, -6, 3), (0, 15, 10)] key i {
        <circle class="leather" cx={x} cy={y} r={r}/>
      }
    </g>
    <text class="snore" x="20" y="-156">
      {if sleep > 0 { "z".repeat(sleep) } else { "!" }}
    </text>
  </g>
}

view PianoMover() {
  <g transform="translate(-68 0)">
    <Person coat="#4a6b9c" arm="l 14 16 l 18 -4"/>
    <path class="dark" d="M -15 -156 q 12 -18 26 -6 l 12 6 Z"/>
  </g>
  <path class="piano" d="M -38 -140 H 86 v 7 h -4 V -13 H -34 V -133 h -4 Z"/>
  <path class="tube thin" d="M -22 -122 H 70 v 30 H -22 Z M -22 -56 H 70 v 32 H -22 Z"/>
  <rect class="white" x="-36" y="-82" width="120" height="14"/>
  <path class="keys" d="M -32 -78 H 82"/>
  <Casters left={-24} right={72}/>
}

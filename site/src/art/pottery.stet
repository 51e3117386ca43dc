// Lids and bowls. One unit is one millimetre throughout, so whatever draws them shows their sizes.
import ../rules/facts { Fact }
import ../rules/lid { Knob, Lid }
import ../rules/life { Life, Width }
import ../rules/picture { Picture }
import ./colours { clay_colour, glaze_colour }

const outline = "#3a2a1c"
const foot_height = 7.0

pub data Bowl { kind: Fact, rim: Width, clay: Fact, glaze: Fact }

pub fn bowl_of(life: Life) -> Bowl {
  Bowl {
    kind: life.about(:bowls),
    rim: life.rim,
    clay: life.about(:clay),
    glaze: life.about(:glaze),
  }
}

pub fn pictured_bowl(picture: Picture) -> Bowl {
  Bowl {
    kind: picture.note(:bowls).fact,
    rim: picture.measure.rim,
    clay: picture.note(:clay).fact,
    glaze: picture.note(:glaze).fact,
  }
}

fn Bowl.radius(self) -> F64 { F64(@rim) / 2.0 }

fn Bowl.depth(self) -> F64 { F64(@rim) * depth_to_width(@kind) }

pub fn Bowl.height(self) -> F64 { @depth() + foot_height - 2.0 }

// How far down the bowl has narrowed to this width.
pub fn Bowl.depth_where(self, width: Width) -> F64 {
  share = min(1.0, F64(width) / F64(@rim))
  @depth() * (1.0 - share * share).sqrt()
}

table depth_to_width(kind: Fact) -> F64 {
  :tea_bowls                   => 0.7
  :salt_bowls or :mixing_bowls => 0.54
  :soup_bowls or :bread_bowls  => 0.42
  :fruit_bowls                 => 0.34
  else                         => 0.48
}

fn half_ellipse(radius: F64, depth: F64) -> Text {
  "M{-radius} 0A{radius} {depth} 0 0 0 {radius} 0Z"
}

// The origin is under the middle of the lid.
pub view LidShape(lid: Lid) {
  radius = F64(lid.width) / 2.0
  rise = 5.0 + radius * 0.3
  shoulder = radius - 6.0

  <g
    class="lid"
    fill={glaze_colour(lid.glaze)}
    stroke={outline}
    stroke-width="1.5"
    stroke-linejoin="round"
  >
    <g transform="translate(0 {-4.0 - rise})"><KnobShape knob={lid.knob}/></g>
    <path class="dome" d="M{-shoulder} -6Q0 {-6.0 - 2.0 * rise} {shoulder} -6Z"/>
    <path
      d="M{-shoulder * 0.62} {-6.0 - rise * 0.36}Q{-shoulder * 0.4} {-6.0 - rise * 0.66} {-shoulder * 0.14} {-6.0 - rise * 0.72}"
      fill="none"
      stroke="#ffffff70"
      stroke-width="3"
      stroke-linecap="round"
    />
    <rect class="brim" x={-radius} y="-7" width={lid.width} height="7" rx="3.5"/>
  </g>
}

pub view KnobShape(knob: Knob) {
  <path class="knob knob-{knob.name}" d={knob_path(knob)} fill-rule="evenodd"/>
}

table knob_path(knob: Knob) -> Str {
  :button => "M-6 2V-8Q-15-10-15-14Q-15-19 0-19Q15-19 15-14Q15-10 6-8V2Z"
  :acorn  => "M-5 2V-4Q-12-8-10-15Q-8-22 0-28Q8-22 10-15Q12-8 5-4V2Z"
  :strap  => "M-20 4Q-20-22 0-22Q20-22 20 4H13Q13-15 0-15Q-13-15-13 4Z"
  :bird   => "M-3 2V-4Q-14-6-21-22Q-10-15 1-17Q1-27 9-27Q14-27 15-23L21-21L15-18Q15-6 3-4V2Z"
}

// The origin is under the foot. A bowl that's cut open shows what has fallen into it.
pub view BowlShape(bowl: Bowl, is_cut_open: Bool = false) {
  (radius, depth) = (bowl.radius(), bowl.depth())

  <g class="bowl" stroke={outline} stroke-width="1.5" stroke-linejoin="round">
    <rect
      x={-radius * 0.38}
      y={-foot_height - 8.0}
      width={radius * 0.76}
      height={foot_height + 8.0}
      rx="2"
      fill={clay_colour(bowl.clay)}
    />
    <g transform="translate(0 {-bowl.height()})">
      <path class="body" d={half_ellipse(radius, depth)} fill={clay_colour(bowl.clay)}/>
      // She dips a bowl rim first, so the clay shows toward its foot.
      <path class="glaze" d={half_ellipse(radius, depth * 0.84)} fill={glaze_colour(bowl.glaze)}/>
      if is_cut_open {
        <path
          d={half_ellipse(radius - 6.0, depth * 0.84 - 7.0)}
          fill="#fff8e8"
          fill-opacity="0.42"
          stroke-opacity="0.4"
        />
      } else {
        <path
          d="M{-radius * 0.8} {depth * 0.14}Q{-radius * 0.74} {depth * 0.42} {-radius * 0.5} {depth * 0.56}"
          fill="none"
          stroke="#ffffff60"
          stroke-width="3.5"
          stroke-linecap="round"
        />
      }
    </g>
  </g>
}

// The dotted outline of a bowl that you've only been told about.
pub view BowlGhost(bowl: Bowl) {
  <path
    class="ghost-bowl"
    d={half_ellipse(bowl.radius(), bowl.depth())}
    fill={glaze_colour(bowl.glaze)}
    fill-opacity="0.16"
    stroke="#6a5f52"
    stroke-width="1.5"
    stroke-dasharray="5 5"
  />
}

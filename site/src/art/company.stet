// Who is in the room with her, or what they've left behind.
import ../rules/facts { Fact }
import ./people { Figure, Person }

const tom = Person { hair: :short, hair_colour: "#a8642f", coat: "#6c6a3c", skin: "#e6b08a" }

const ruth = Person {
  hair: :bob,
  hair_colour: "#6e6a6c",
  coat: "#31707c",
  skin: "#c48d63",
  age: :middle,
}

const anna = Person { hair: :bob, hair_colour: "#8c4c24", coat: "#c2583f" }
const boy = Person { hair: :crop, hair_colour: "#b9823a", coat: "#4d7aa8", mouth: :smile }
const danny = Person { hair: :short, hair_colour: "#201a18", coat: "#9a4638", skin: "#b98156" }

// They stand to her left, which is your right.
pub view Heart(fact: Fact) {
  match fact {
    :courting => {
      <Standing x={352} y={76} size={0.9} person={tom}/>
      <Firewood/>
    }
    :married => <Standing x={332} y={70} size={0.94} person={tom}/>
    :strained => <Standing
      x={358}
      y={76}
      size={0.86}
      person={Person { ..tom, mouth: :down, age: :middle }}
    />
    :mended => <Standing
      x={322}
      y={70}
      size={0.94}
      person={Person { ..tom, mouth: :smile, age: :old, hair_colour: "#b29a84" }}
    />
    :ruth => <Standing x={324} y={84} size={0.9} person={Person { ..ruth, mouth: :smile }}/>
    :nursing_ruth => <Standing
      x={328}
      y={112}
      size={0.86}
      person={Person { ..ruth, hair: :cap, mouth: :level, coat: "#a9a3b5" }}
    />
    :pining => {
      <Chair/>
      <path d="M318 121Q342 129 366 121L357 117L355 102Q342 97 329 102L327 117Z" fill="#4b4a52"/>
    }
    :parted => <Chair/>
    :widowed => {
      <Chair/>
      <path
        d="M342 128L326 118V138ZM342 128L358 118V138ZM342 128L331 160L338 157ZM342 128L353 160L346 157Z"
        fill="#1c1a1a"
      />
      <path d="M334 174H350V192H334ZM350 178Q359 183 350 188" fill={tom.coat} stroke="#3a2a1c"/>
    }
    :alone => {
      <Chair/>
      <Cat/>
    }
    else => {}
  }
}

pub view Young(fact: Fact) {
  match fact {
    :longing => <Basket/>
    :baby => {
      <circle cx="140" cy="164" r="12" fill="#f3cdb0"/>
      <path d="M134 163q2 2 4 0M142 163q2 2 4 0M138 153q3-5 5-1" fill="none" stroke="#5c3a2a"/>
      <path d="M146 174Q164 156 182 174Z" fill="#fbf6ea"/>
      <Basket/>
    }
    :schoolgirl => <Standing
      x={156}
      y={140}
      size={0.62}
      person={Person { ..anna, hair: :bunches, mouth: :smile }}
    />
    :teenager => <Standing
      x={146}
      y={88}
      size={0.8}
      person={Person { ..anna, coat: "#37333d", mouth: :down }}
    />
    :daughter_gone => <Snapshot person={anna}/>
    :daughter_potting => <Standing
      x={156}
      y={86}
      size={0.86}
      person={Person { ..anna, has_apron: true }}
    />
    :grandson => {
      <Standing x={158} y={86} size={0.84} person={anna}/>
      <Standing x={138} y={156} size={0.52} person={boy}/>
    }
    :apprentice => <Standing
      x={152}
      y={98}
      size={0.78}
      person={Person { ..danny, has_apron: true }}
    />
    :apprentice_gone => <Snapshot person={danny}/>
    :saturday_class => {
      <Standing
        x={150}
        y={132}
        size={0.5}
        person={Person { ..danny, hair: :bunches, coat: "#d0a53c" }}
      />
      <Standing x={122} y={160} size={0.48} person={boy}/>
      <Standing x={172} y={164} size={0.46} person={Person { hair: :bob, coat: "#5c8a5a" }}/>
    }
    else => {}
  }
}

pub view Standing(x: Int, y: Int, size: F64, person: Person) {
  <g transform="translate({x} {y}) scale({size})"><Figure person={person}/></g>
}

// A photograph pinned to the wall.
view Snapshot(person: Person) {
  <g transform="translate(158 72) rotate(-5)">
    <rect x="-19" y="-23" width="38" height="48" fill="#fdfbf4" stroke="#00000030"/>
    <svg x="-15" y="-19" width="30" height="34" viewBox="-48 -48 96 109">
      <rect x="-48" y="-48" width="96" height="109" fill="#b9ccd0"/>
      <Figure person={person}/>
    </svg>
    <circle cy="-22" r="2.2" fill="#b8442f"/>
  </g>
}

view Chair() {
  <path
    d="M320 192V120M364 192V120M320 128H364M320 146H364M320 164H364"
    stroke="#6d4a2e"
    stroke-width="6"
    stroke-linecap="round"
  />
}

view Basket() {
  <path d="M122 172H186L180 194H128Z" fill="#c79a58"/>
  <path
    d="M122 172H186M124 180H184M126 187H182"
    stroke="#96703a"
    stroke-width="2"
    stroke-linecap="round"
  />
}

view Cat() {
  <path
    d="M326 192Q322 168 334 160L331 140L339 146H347L355 140L353 160Q364 170 360 192Z"
    fill="#d28a3c"
  />
  <path
    d="M336 153q2 2 4 0M346 153q2 2 4 0M342 158h2"
    fill="none"
    stroke="#4a2d14"
    stroke-width="1.3"
  />
}

view Firewood() {
  for at, (x, y) in [(336, 160), (352, 160), (368, 160), (344, 146), (360, 146)] key at {
    <circle cx={x} cy={y} r="7" fill="#e2c08a" stroke="#6d4a2e" stroke-width="2.5"/>
  }
  <path d="M325 166h0M379 166h0" stroke={tom.skin} stroke-width="13" stroke-linecap="round"/>
}

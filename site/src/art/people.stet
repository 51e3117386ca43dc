// Everyone in her room is one figure, dressed differently. The origin is the middle of the face.
import ../rules/facts { Fact, Openness }

pub type Hair = plait | pixie | crop | scarf | bun | cap | curls | short | bob | bunches
pub type Age = young | middle | old
pub type Mouth = smile | slight | level | down

pub data Person {
  hair: Hair,
  hair_colour: Literal = "#3b2a22",
  coat: Literal,
  skin: Literal = "#efc4a0",
  age: Age = :young,
  mouth: Mouth = :slight,
  has_spectacles: Bool = false,
  has_apron: Bool = false,
  has_earrings: Bool = false,
}

pub fn hester(looks: Fact, openness: Openness) -> Person {
  Person { ..dressed(looks), mouth: mouth_of(openness), has_apron: true, has_earrings: true }
}

table dressed(looks: Fact) -> Person {
  :cropped    => Person { hair: :pixie, coat: "#3f7068" }
  :sunburnt   => Person { hair: :scarf, coat: "#c9862f", skin: "#cf9468", age: :middle }
  :spectacles => Person { hair: :bun, hair_colour: "#5f5048", coat: "#7d4a63", age: :middle, has_spectacles: true }
  :ill        => Person { hair: :cap, coat: "#8592a0", skin: "#e9d6bf", age: :old, has_spectacles: true }
  :grey       => Person { hair: :bun, hair_colour: "#a3a09c", coat: "#58704a", age: :old, has_spectacles: true }
  :white      => Person { hair: :curls, hair_colour: "#fbfaf6", coat: "#a4472b", age: :old, has_spectacles: true }
  else        => Person { hair: :plait, coat: "#3c5c94" }
}

table mouth_of(openness: Openness) -> Mouth {
  :closed    => :down
  :guarded   => :level
  :warm      => :slight
  :confiding => :smile
}

pub view Figure(person: Person) {
  <g class="figure hair-{person.hair.name}">
    <path d={hair_behind(person.hair)} fill={person.hair_colour}/>
    <path d="M-54 190L-48 74Q-45 45-14 38H14Q45 45 48 74L54 190Z" fill={person.coat}/>
    <path d="M-10 20V39Q0 52 10 39V20Z" fill={person.skin}/>
    <path d="M-10 24V31Q0 38 10 31V24Z" fill="#00000018"/>
    <path d="M-35 78V190M35 78V190" stroke="#00000026" stroke-width="1.5"/>
    if person.has_apron {
      <path d="M-24 40L-19 68H19L24 40H20L15 64H-15L-20 40ZM-22 64H22L30 190H-30Z" fill="#eadcc0"/>
    }
    <Face person={person}/>
    <Fringe person={person}/>
    if person.has_earrings {
      <path d="M-25 12h0M25 12h0" stroke="#2f8f86" stroke-width="7" stroke-linecap="round"/>
    }
  </g>
}

view Face(person: Person) {
  <g fill={person.skin}>
    <circle cx="-24" cy="3" r="4.5"/>
    <circle cx="24" cy="3" r="4.5"/>
    <ellipse rx="24" ry="29"/>
  </g>
  <g fill="#d9644a" opacity="0.26">
    <circle cx="-14" cy="10" r="5"/>
    <circle cx="14" cy="10" r="5"/>
  </g>
  <g fill="#33231b">
    <circle cx="-9" cy="0" r="2.2"/>
    <circle cx="9" cy="0" r="2.2"/>
  </g>
  <g fill="none" stroke="#5c3a2a" stroke-width="1.4" stroke-linecap="round">
    <path d="M-14-7Q-9-9.5-5-7.5M14-7Q9-9.5 5-7.5M0.5 2L-2 10H1.5" opacity="0.7"/>
    <path d={mouth_path(person.mouth)} stroke="#9c3b30" stroke-width="1.9"/>
    <path d={wrinkles(person.age)} stroke-width="0.9" opacity="0.5"/>
    if person.has_spectacles {
      <circle cx="-9.5" r="7.5"/>
      <circle cx="9.5" r="7.5"/>
      <path d="M-2-1H2M-17-1L-24-3M17-1L24-3"/>
    }
  </g>
}

view Fringe(person: Person) {
  <path d={hair_in_front(person.hair)} fill={person.hair_colour}/>
  match person.hair {
    :plait => {
      for link in 0..7 {
        <ellipse
          cx={24 + link + link % 2 * 2}
          cy={18 + link * 9}
          rx="6"
          ry="7"
          fill={person.hair_colour}
        />
      }
      <path d="M25 78H37L35 83H27Z" fill="#b8442f"/>
    }
    :scarf => <path
      d="M-27-4Q-31-36 0-36Q31-36 27-4Q18-23 0-23Q-18-23-27-4M22-25L40-33L36-20L43-10L25-14Z"
      fill="#b8442f"
    />
    :cap => {
      <path
        d="M-26-10Q-28-40 0-40Q28-40 26-10ZM-6-44A6 6 0 1 1 6-44A6 6 0 1 1-6-44"
        fill="#8a5f8e"
      />
      <path
        d="M-25-10Q0-24 25-10"
        fill="none"
        stroke="#b994b8"
        stroke-width="8"
        stroke-linecap="round"
      />
    }
    else => {}
  }
}

table mouth_path(mouth: Mouth) -> Str {
  :smile  => "M-9 15Q0 25 9 15"
  :slight => "M-7 16.5Q0 21.5 7 16.5"
  :level  => "M-6 18H6"
  :down   => "M-6 19.5Q0 16 6 19.5"
}

table wrinkles(age: Age) -> Str {
  :young  => ""
  :middle => "M-8 10Q-12 14-12 18M8 10Q12 14 12 18"
  :old    => "M-8 10Q-13 15-12 21M8 10Q13 15 12 21M-9-13Q0-15 9-13M-13 4.5Q-9 6-6 4.5M13 4.5Q9 6 6 4.5M-3 24H3"
}

table hair_behind(hair: Hair) -> Str {
  :pixie                            => "M-20 17Q-34 12-31-8Q-30-38 0-38Q30-38 31-8Q34 12 20 17Z"
  :plait                            => "M-27 12Q-34-35 0-35Q34-35 27 12Z"
  :bun                              => "M-13-38A13 11 0 1 1 13-38A13 11 0 1 1-13-38M-27 6Q-33-35 0-35Q33-35 27 6Z"
  :bob                              => "M-31 28Q-37-36 0-36Q37-36 31 28Z"
  :bunches                          => "M-22-14Q-46-16-42 20Q-28 12-24-2M22-14Q46-16 42 20Q28 12 24-2"
  :curls                            => "M-25 12A9 9 0 0 1-30-5A11 11 0 0 1-23-25A13 13 0 0 1 0-34A13 13 0 0 1 23-25A11 11 0 0 1 30-5A9 9 0 0 1 25 12Z"
  :crop or :scarf or :cap or :short => ""
}

table hair_in_front(hair: Hair) -> Str {
  :pixie           => "M-21 9Q-34-4-26-22Q-18-36 0-36Q30-36 28-6Q27 4 21 9Q23-10 11-21Q-2-10-20-9Z"
  :plait or :bun   => "M-25 1Q-28-33 0-33Q28-33 25 1Q20-18 0-23Q-20-18-25 1Z"
  :crop            => "M-25 4Q-33-36 0-36Q33-36 25 4L20-13L13-17L10-13L2-18L-3-14L-11-18L-15-13L-20-14Z"
  :scarf           => "M-25 2Q-26-28 0-28Q26-28 25 2Q18-16 0-18Q-18-16-25 2Z"
  :curls           => "M-25-3Q-28-32 0-32Q28-32 25-3Q19-8 18-16Q10-14 5-21Q-3-15-9-20Q-14-13-19-15Q-19-7-25-3Z"
  :short           => "M-24-1Q-30-35 0-35Q30-35 24-1L20-16Q0-16-12-23L-20-14Z"
  :bob or :bunches => "M-26 0Q-28-35 0-35Q28-35 26 0L21-13H-21Z"
  :cap             => ""
}

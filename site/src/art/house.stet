// Her wall, and what can be seen from her window.
import ../rules/facts { Fact }

pub view House(fact: Fact) {
  <rect width="480" height="194" fill={wall_colour(fact)}/>
  <path d={wall_marks(fact)} fill="none" stroke="#3a2a1c" stroke-opacity="0.11" stroke-width="2"/>
  <svg x="16" y="20" width="100" height="112" viewBox="0 0 100 112">
    <rect width="100" height="112" fill={if fact.tone == :sore { "#b7bfc4" } else { "#bfdcea" }}/>
    <Outside fact={fact}/>
  </svg>
  <g fill="none" stroke="#fbf6ea">
    <rect
      x="16"
      y="20"
      width="100"
      height="112"
      rx={if fact == :caravan { 12 } else { 1 }}
      stroke-width="7"
    />
    if fact != :caravan { <path d="M66 20V132M16 62H116M9 136H123" stroke-width="3"/> }
  </g>
}

table wall_colour(house: Fact) -> Literal {
  :orchard => "#d5dbb4"
  :villa   => "#c5bdb4"
  :caravan => "#c9d3cf"
  :valley  => "#dcb987"
  :beach   => "#c6dde0"
  else     => "#efd5b0"
}

table wall_marks(house: Fact) -> Str {
  :orchard or :valley => "M40 0V194M90 0V194M140 0V194M190 0V194M240 0V194M290 0V194M340 0V194M390 0V194M440 0V194"
  :villa              => "M0 12H480M290 12Q300 44 330 34Q352 58 374 30Q392 34 396 12M130 12Q142 34 160 24Q176 32 184 12"
  :caravan            => "M0 40Q10 8 60 8H420Q470 8 480 40M0 150H480M0 156H480"
  :beach              => "M0 24H480M0 52H480M0 80H480M0 108H480M0 136H480M0 164H480"
  else                => "M0 150H480"
}

view Outside(fact: Fact) {
  match fact {
    :orchard => {
      <path d="M0 84H100V112H0Z" fill="#93b062"/>
      <path d="M28 98V60M78 92V64" stroke="#6d4a2e" stroke-width="5"/>
      <circle cx="28" cy="46" r="27" fill="#5d8a4a"/>
      <circle cx="78" cy="56" r="20" fill="#6f9a52"/>
      <Dots at="M16 34h0M36 30h0M22 56h0M40 54h0M72 50h0M86 60h0M72 66h0" colour="#c8402c"/>
    }
    :villa => {
      <path d="M0 112V56L26 34L52 56V112M58 112V48L84 26L110 48V112" fill="#84797a"/>
      <path d="M10 66H24V86H10ZM30 66H44V86H30ZM72 58H88V80H72Z" fill="#d9d2b4"/>
      <path
        d="M14 6l-4 12M38 12l-4 12M62 4l-4 12M88 8l-4 12M58 84l-4 12M26 94l-4 12"
        stroke="#eef2f5"
        stroke-width="1.5"
      />
    }
    :caravan => {
      <path d="M0 66Q50 56 100 68V112H0Z" fill="#9ba468"/>
      <path
        d="M8 58V78M38 54V74M68 55V75M96 58V78M0 64Q50 54 100 64"
        fill="none"
        stroke="#6d5a46"
        stroke-width="2"
      />
      <path d="M42 92V103M56 92V103" stroke="#33291f" stroke-width="3"/>
      <ellipse cx="49" cy="89" rx="15" ry="9" fill="#f4f0e6"/>
      <ellipse cx="65" cy="85" rx="6" ry="4.5" fill="#33291f"/>
    }
    :valley => {
      <path d="M0 70L32 20L58 56L78 30L100 62V112H0Z" fill="#7388a3"/>
      <path d="M23 34L32 20L42 34L33 31ZM71 39L78 30L85 40L78 38Z" fill="#fff"/>
      <path d="M0 64Q34 70 52 96Q72 70 100 68V112H0Z" fill="#4e7a4c"/>
      <path d="M14 106L26 82L38 106Z" fill="#e8a13c"/>
    }
    :beach => {
      <circle cx="76" cy="22" r="10" fill="#f7d774"/>
      <path d="M0 56H100V112H0Z" fill="#4a8fb0"/>
      <path d="M0 94Q40 82 100 98V112H0Z" fill="#ead7a4"/>
      <path
        d="M8 68q6-4 12 0t12 0M60 78q6-4 12 0t12 0M14 26q5-5 9 0q4-5 9 0"
        fill="none"
        stroke="#fff"
        stroke-width="2"
      />
    }
    else => {
      <path d="M0 112V72L24 52L48 72V62L74 44L100 62V112ZM82 34H90V58H82Z" fill="#b8684a"/>
      <path
        d="M86 28q-8-7 0-12t-2-13"
        fill="none"
        stroke="#fff"
        stroke-width="3"
        stroke-linecap="round"
      />
      <path d="M0 74H38M10 74V82M30 74V82" stroke="#33291f" stroke-width="2"/>
      <path d="M4 98Q2 82 20 82Q38 82 36 98Z" fill="#ecc27a"/>
    }
  }
}

// A path of empty strokes, each of which is drawn as a dot.
pub view Dots(at: Str, colour: Literal) {
  <path d={at} stroke={colour} stroke-width="7" stroke-linecap="round"/>
}

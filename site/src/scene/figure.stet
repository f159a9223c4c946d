// One musician behind their pan. A figure is drawn with its feet at the origin.
import ../rules/band { Pan }
import ../rules/people { Person }

pub type Hair = cropped | afro | locks | wrap | hat | cap | bun

pub data Look { skin: Literal, shirt: Literal, hair: Hair }

pub const arrangers_look = Look { skin: "#7a4a2e", shirt: "#f6efe2", hair: :wrap }
pub const drillmasters_look = Look { skin: "#68402a", shirt: "#c9303c", hair: :cap }

pub fn look_of(person: Person) -> Look {
  (skin, shirt, hair): (Literal, Literal, Hair) = match person {
    :boysie => ("#6b4028", "#f2b63c", :hat)
    :asha => ("#b0764a", "#f0709a", :bun)
    :kerwin => ("#7d4c2e", "#3cc3ae", :cap)
    :marva => ("#6f422a", "#f58345", :wrap)
    :dexter => ("#5f3823", "#62a8f5", :locks)
    :keisha => ("#8b5636", "#b892f7", :afro)
    :ravi => ("#a66e43", "#a3d157", :cropped)
    :yvonne => ("#70432b", "#e96ad8", :afro)
    :junior => ("#653c25", "#ef5a55", :cropped)
    :mei => ("#dcae82", "#7fdbe8", :bun)
    :winston => ("#764830", "#d9d3f0", :hat)
    :camille => ("#c08a5c", "#ffd95c", :locks)
    :anil => ("#9c653d", "#ff9d7a", :cap)
    :odette => ("#5f3823", "#6fdc94", :wrap)
    :selwyn => ("#855233", "#8b9cf7", :locks)
  }

  Look { skin, shirt, hair }
}

pub view Head(look: Look) {
  match look.hair {
    :afro => <circle cy="-5" r="19" fill="#17101c"/>
    :locks => <path d="M -17 18 V -2 a 17 16 0 0 1 34 0 V 18 Z" fill="#17101c"/>
    :bun => <circle cy="-17" r="7" fill="#17101c"/>
    else => {}
  }
  <circle r="13" fill={look.skin}/>
  <path
    d="M -4.5 0 v 1.5 M 4.5 0 v 1.5"
    stroke="#17101c"
    stroke-width="2.4"
    stroke-linecap="round"
  />
  <path d="M -4.5 6 q 4.5 5 9 0 Z" fill="#fff"/>
  match look.hair {
    :hat => <path d="M -20 -5 h 40 l -8 -4 l -2 -11 h -20 l -2 11 Z" fill="#e5cd94"/>
    :cap => <path d="M -13 -4 a 13 12 0 0 1 26 -2 l 10 2 Z" fill={look.shirt}/>
    :wrap => <path
      d="M -13 -3 Q -20 -22 0 -22 l 9 -5 l 1 7 Q 18 -14 13 -3 Q 0 -10 -13 -3"
      fill={look.shirt}
    />
    else => <path d="M -13 -1 a 13 13 0 0 1 26 0 Q 0 -13 -13 -1" fill="#17101c"/>
  }
}

pub type Hand = left | right

pub view Figure(look: Look, pan: Pan?, striking: Hand?) {
  <ellipse rx="34" ry="5" opacity="0.3"/>
  <path d="M -7 -2 V -48 M 7 -2 V -48" stroke="#1b1736" stroke-width="11" stroke-linecap="round"/>
  <g class="body" class.dipping={striking is not none}>
    <path d="M -16 -44 V -80 q 0 -11 16 -11 t 16 11 V -44 Z" fill={look.shirt}/>
    <g transform="translate(0 -103)"><Head look={look}/></g>
  </g>
  if pan is some(held) {
    <g class.ringing={striking is not none}><Instrument pan={held}/></g>
    <Arm side={-1} skin={look.skin} is_down={striking == :left}/>
    <Arm side={1} skin={look.skin} is_down={striking == :right}/>
  } else {
    <path
      d="M -18 -82 l -4 32 M 18 -82 l 4 32"
      stroke={look.skin}
      stroke-width="7"
      stroke-linecap="round"
    />
  }
}

view Arm(side: Int, skin: Literal, is_down: Bool) {
  <g transform="scale({side} 1) translate(17 -82)" stroke-linecap="round" fill="none">
    <g class="arm" class.down={is_down}>
      <path d="M 0 0 l 9 13 l -9 4" stroke={skin} stroke-width="7" stroke-linejoin="round"/>
      <path d="M 0 17 l -7 10" stroke="#f7ead0" stroke-width="2.5"/>
    </g>
  </g>
}

// The lower a pan's voice, the more drums it has and the longer their skirts are.
view Instrument(pan: Pan) {
  <g class="pan {pan.voice.name}" class.chromed={pan.is_chromed}>
    match pan.voice {
      :tenor => <Drum x={0} radius={27} skirt={11}/>
      :seconds => for x in [-20, 20] { <Drum x={x} radius={20} skirt={16}/> }
      :guitar => for x in [-20, 20] { <Drum x={x} radius={20} skirt={30}/> }
      :bass => for x in [-28, 28, 0] { <Drum x={x} radius={17} skirt={47}/> }
    }
  </g>
}

view Drum(x: Int, radius: Int, skirt: Int) {
  <g transform="translate({x} -52)">
    <path d="M {-radius} 0 V 52 M {radius} 0 V 52" stroke="#8b87a8" stroke-width="1.5"/>
    <path class="skirt" d="M {-radius} 0 v {skirt} a {radius} 7 0 0 0 {2 * radius} 0 V 0 Z"/>
    <path d="M {-radius * 6 / 10} 5 v {skirt} l 4 1 V 6 Z" fill="#fff" opacity="0.3"/>
    <ellipse class="bowl" rx={radius} ry="8"/>
    for across in [-1, 0, 1] {
      <ellipse
        class="note-area"
        cx={across * radius * 55 / 100}
        cy={2 - 3 * across.abs()}
        rx={radius / 4}
        ry="2.8"
      />
    }
  </g>
}

// A head and shoulders, for a list.
pub view Portrait(look: Look) {
  <svg class="portrait" viewBox="-22 -26 44 44" aria-hidden="true">
    <ellipse cy="24" rx="18" ry="13" fill={look.shirt}/>
    <Head look={look}/>
  </svg>
}

pub view PanPicture(pan: Pan) {
  <svg class="pan-picture" viewBox="-48 -64 96 68" aria-hidden="true"><Instrument pan={pan}/></svg>
}

// Four singers, one for each part, whose mouths follow the words.
import ../chart { Vowel }

table Singer | x: Int | y: Int | skin: Literal | hair: Literal | hair_size: Int {
  soprano    | 28     | 22     | "#8a5334"     | "#1c1112"     | 19
  bass       | 142    | 6      | "#5c3520"     | "#b9b2b4"     | 13
  alto       | 66     | 18     | "#c68b5f"     | "#47231a"     | 17
  tenor      | 104    | 11     | "#75452b"     | "#150d0f"     | 14
}

// Half of the mouth's width and height.
table mouth(vowel: Vowel) -> (F64, F64) {
  :ah => (4.2, 5.0)
  :eh => (5.0, 3.2)
  :ee => (5.4, 1.9)
  :oh => (3.3, 4.3)
  :oo => (2.3, 2.5)
}

pub view Choir(vowel: Vowel?, has_hands_up: Bool) {
  <svg
    viewBox="0 0 170 130"
    aria-hidden="true"
    class.singing={vowel is not none}
    class.hands-up={has_hands_up}
  >
    for singer in Singer.all {
      <g transform="translate({singer.x} 130)">
        <g class="singer">
          <Robe singer={singer}/>
          <Head singer={singer} vowel={vowel}/>
        </g>
      </g>
    }
  </svg>
}

view Robe(singer: Singer) {
  live neck = singer.y - 92

  for side in [-1, 1] {
    <g transform="scale({side} 1) translate(12 {@neck + 9})">
      <g class="arm">
        <circle cx="2" cy="42" r="4.6" fill={singer.skin}/>
        <path class="sleeve" d="M-5 -2 Q0 -7 5 -2 L10 39 H-6 Z"/>
      </g>
    </g>
  }
  <path class="robe" d="M-23 0 L-16 {@neck + 10} Q0 {@neck - 8} 16 {@neck + 10} L23 0 Z"/>
  <path class="pleats" d="M-10 0 l3 -38 M10 0 l-3 -38"/>
  <path class="stole" d="M-14 {@neck + 6} l7 -5 l7 13 l7 -13 l7 5 l-14 29 Z"/>
}

view Head(singer: Singer, vowel: Vowel?) {
  <g transform="translate(0 {singer.y - 103})">
    <circle cy="-5" r={singer.hair_size} fill={singer.hair}/>
    <ellipse rx="12.5" ry="14" fill={singer.skin}/>
    <path class="features" d="M-8 -2 q3 2.6 6 0 M2 -2 q3 2.6 6 0"/>
    if vowel is some(sung) {
      <ellipse class="mouth" cy="6.6" rx={mouth(sung).0} ry={mouth(sung).1}/>
    } else {
      <path class="features" d="M-4 6 q4 3.4 8 0"/>
    }
  </g>
}

// It stands for the home note, and is left burning on the first step.
pub view Candle(is_lit: Bool = true) {
  <svg viewBox="0 0 24 56" aria-hidden="true">
    if is_lit {
      <path class="flame" d="M12 1 Q21 14 17 19 Q12 25 7 19 Q3 14 12 1 Z"/>
    }
    <path class="wick" d="M12 19 v7"/>
    <rect class="wax" x="7" y="25" width="10" height="27" rx="2"/>
    <rect class="stole" x="1" y="51" width="22" height="5" rx="2.5"/>
  </svg>
}

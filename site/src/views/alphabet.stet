// Letters bent from neon tube, as SVG paths. Each is centered, and is 10 units tall.
import ../rules/vocabulary { Letter }

pub table tube_for(letter: Letter) -> Str {
  'A'  => "M-3.8 5 0-5 3.8 5M-2.5 1.8h5"
  'B'  => "M-3-.3H.4a2.35 2.35 0 0 0 0-4.7H-3V5H.8a2.65 2.65 0 0 0 0-5.3"
  'C'  => "M3.6-3.7A4.6 5 0 1 0 3.6 3.7"
  'D'  => "M-3.2-5V5h2.2a4.8 5 0 0 0 0-10Z"
  'E'  => "M3-5h-5.8V5H3M-2.8 0H2"
  'F'  => "M3-5h-5.6V5M-2.6 0H2"
  'G'  => "M3.4-3.8A4.6 5 0 1 0 3.9 3.2V.5H.9"
  'H'  => "M-3.3-5V5M3.3-5V5M-3.3 0h6.6"
  'I'  => "M0-5V5M-2-5h4M-2 5h4"
  'J'  => "M0-5h2.5v7.2a2.8 2.8 0 0 1-5.6 0"
  'K'  => "M-3-5V5M3.2-5-3 1.5M-.8-.8 3.5 5"
  'L'  => "M-2.6-5V5H3"
  'M'  => "M-4.3 5V-5L0 2 4.3-5V5"
  'N'  => "M-3.4 5V-5L3.4 5V-5"
  'O'  => "M0-5a4.3 5 0 0 0 0 10A4.3 5 0 0 0 0-5"
  'P'  => "M-2.8 5V-5H.5a2.9 2.9 0 0 1 0 5.8h-3.3"
  'Q'  => "M0-5a4.3 5 0 0 0 0 10A4.3 5 0 0 0 0-5M1 2l3.4 3.6"
  'R'  => "M-3 5V-5H.4a2.8 2.8 0 0 1 0 5.6H-3M.2.6 3.4 5"
  'S'  => "M2.9-3.7C1.5-5.7-3-5.5-3-2.5-3 .6 3.1-.8 3.1 2.4 3.1 5.6-1.8 5.7-3.2 3.5"
  'T'  => "M-3.7-5h7.4M0-5V5"
  'U'  => "M-3.4-5v6.6a3.4 3.4 0 0 0 6.8 0V-5"
  'V'  => "M-3.8-5 0 5 3.8-5"
  'W'  => "M-5-5-2.7 5 0-2.5 2.7 5 5-5"
  'X'  => "M-3.4-5 3.4 5M3.4-5-3.4 5"
  'Y'  => "M-3.6-5 0 .4 3.6-5M0 .4V5"
  'Z'  => "M-3.2-5h6.4L-3.2 5h6.4"
  else => panic("every patch bears a capital")
}

// Draws a variety from its look, so that people can find it without reading its name.
import ../../share/potato { Color, Look, Shape }

pub type TuberSize = small | medium | large

pub view Tuber(look: Look, size: TuberSize = :medium) {
  live shape = outline(look.shape)

  <svg class="tuber size-{size.name}" viewBox="0 0 100 72" aria-hidden="true">
    <path class="skin" d={@shape} fill={paint(look.skin)}/>
    <g class="inside-{look.shape.name}">
      <g class="marks" fill={paint(look.marking_color)}><Marks look={look}/></g>
      <path class="shade" d="M0 38Q46 72 100 26V72H0Z"/>
      for i, eye in eyes(look.shape) key i {
        <ellipse class="eye" cx={eye.0} cy={eye.1} rx="2.6" ry="1.4"/>
      }
    </g>
    <path class="edge" d={@shape}/>
  </svg>
}

view Marks(look: Look) {
  match look.marking {
    :plain => {}
    :eyes => for i, eye in eyes(look.shape) key i {
      <ellipse cx={eye.0} cy={eye.1} rx="8" ry="5.5"/>
    }
    :patches => <path d="M0 0H40C48 16 30 22 36 34S22 54 0 52ZM100 14C78 8 62 20 68 34S50 52 56 72H100Z"/>
    // The remainders scatter the dots, in the same way each time.
    :speckles => for i in 0..36 {
      <circle cx={i * 37 % 97} cy={i * i * 11 % 61 + 6} r={i % 2 + 2}/>
    }
  }
}

// tuber.css clips each drawing's marks to one of these. The layout draws them once.
pub view TuberOutlines() {
  <svg class="outlines" aria-hidden="true">
    for shape in Shape.all {
      <clipPath id="tuber-{shape.name}"><path d={outline(shape)}/></clipPath>
    }
  </svg>
}

table outline(shape: Shape) -> Literal {
  :round   => "M50 6C69 4 83 19 82 37C81 56 67 67 49 66C30 67 17 54 18 36C18 19 31 7 50 6Z"
  :oval    => "M52 11C74 7 92 17 92 33C92 51 70 62 46 63C24 64 8 56 8 41C8 25 30 14 52 11Z"
  :long    => "M4 48C2 36 18 30 40 24C60 19 76 10 89 14C100 18 99 33 86 40C70 49 50 51 30 57C15 61 6 58 4 48Z"
  :curved  => "M9 20C14 9 28 11 32 23C37 37 57 40 68 25C74 14 84 8 91 16C99 28 84 61 54 65C26 68 2 42 9 20Z"
  :knobbly => "M20 22Q22 7 38 12Q49 1 61 11Q78 5 81 21Q96 27 87 41Q91 58 73 58Q64 72 50 63Q34 71 27 58Q9 57 14 42Q4 29 20 22Z"
}

table eyes(shape: Shape) -> List<(Int, Int)> {
  :round   => [(38, 22), (64, 25), (30, 44), (52, 41), (66, 53)]
  :oval    => [(24, 38), (45, 25), (72, 22), (46, 50), (70, 42)]
  :long    => [(16, 46), (35, 35), (52, 41), (68, 26), (86, 26)]
  :curved  => [(19, 24), (28, 45), (51, 53), (72, 42), (83, 23)]
  :knobbly => [(36, 22), (61, 21), (24, 39), (49, 36), (75, 37), (38, 52), (62, 51)]
}

table paint(color: Color) -> Literal {
  :cream  => "#f0e0b8"
  :yellow => "#e6b84c"
  :brown  => "#a97847"
  :pink   => "#e28d92"
  :red    => "#b5354a"
  :purple => "#71408f"
  :black  => "#382c44"
}

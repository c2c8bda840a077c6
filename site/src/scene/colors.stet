// Each family's color, which its frogs, its tadpoles, its rings and its rows in the panels share.
import shading { Rgb }
import ../rules/family { Family }

pub table css_color(family: Family) -> Literal {
  :wary    => "#ff6b8b"
  :loner   => "#b690ff"
  :prudent => "#52e8a4"
  :hedger  => "#ffe45c"
  :hasty   => "#ff9440"
}

const by_family: List<Rgb> = Family.all.map(family => {
  hex = css_color(family)[1..].parse_digits(16) else panic("a color isn't in hex")
  shading.srgb(u32(hex))
})

pub fn color_of(family: Family) -> Rgb { by_family[Int(family)] }

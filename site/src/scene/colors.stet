// Each family's color, which its frogs, its tadpoles, its rings and its rows in the panels share.
import shading { Rgb }
import ../rules/family { Family }

pub table hex_of(family: Family) -> u32 {
  :wary    => 0xff6b8b
  :loner   => 0xb690ff
  :prudent => 0x52e8a4
  :hedger  => 0xffe45c
  :hasty   => 0xff9440
}

const by_family: List<Rgb> = Family.all.map(family => shading.srgb(hex_of(family)))

pub fn color_of(family: Family) -> Rgb { by_family[Int(family)] }

// How the panels name a family, and show its color.
import ../rules/family { Family }
import ../scene/colors { css_color }

pub table title_of(family: Family) -> Str {
  :wary    => "Wary"
  :loner   => "Loner"
  :prudent => "Prudent"
  :hedger  => "Hedger"
  :hasty   => "Hasty"
}

pub table habit_of(family: Family) -> Str {
  :wary    => "fears larvae"
  :loner   => "shuns crowds"
  :prudent => "wants deep water"
  :hedger  => "splits her clutch"
  :hasty   => "lays many, fast"
}

pub view Dot(family: Family) {
  <i class="dot" style.background-color={css_color(family)}></i>
}

// Where some eggs are now: the whole forest's, or one mother's.
import ../rules/eggs { Tally }

pub view EggCount(tally: Tally) {
  <div class="egg-bar" aria-hidden="true">
    <i class="unlaid" style.flex-grow={tally.unlaid}></i>
    <i class="developing" style.flex-grow={tally.developing}></i>
    <i class="lost" style.flex-grow={tally.lost()}></i>
    <i class="grown" style.flex-grow={tally.grown}></i>
  </div>
  <dl class="egg-counts">
    <div class="unlaid"><dt>"Unlaid"</dt><dd>{tally.unlaid.with_commas()}</dd></div>
    <div class="developing"><dt>"Developing"</dt><dd>{tally.developing.with_commas()}</dd></div>
    <div class="lost"><dt>"Lost"</dt><dd>{tally.lost().with_commas()}</dd></div>
    <div class="grown"><dt>"Grown"</dt><dd>{tally.grown.with_commas()}</dd></div>
  </dl>
  if tally.lost() > 0 { <p class="losses muted">{losses(tally)}</p> }
}

fn losses(tally: Tally) -> Text {
  [(tally.eaten, "eaten"), (tally.dried, "dried"), (tally.starved, "starved")]
    .filter(((count, _)) => count > 0)
    .map(((count, cause)) => "{count.with_commas()} {cause}")
    .join(", ")
}

expect losses(Tally { eaten: 1200, dried: 3, starved: 4 }) == "1,200 eaten, 3 dried, 4 starved"
expect losses(Tally { dried: 3 }) == "3 dried"

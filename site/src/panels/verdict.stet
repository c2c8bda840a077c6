// What the viewer's meddling has come to, which the main panel and the chart's dialog both say.
import ../world
import ./wording

pub view Verdict() {
  live gain = world.forests.gain()

  <p class="verdict" class.better={@gain > 0} class.worse={@gain < 0}>
    {wording.verdict(@gain, world.forests.since)}
  </p>
}

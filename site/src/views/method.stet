// What the figures mean, and what they take for granted.
pub view Method() {
  <section class="method" aria-label="How it's worked out">
    <div>
      <h2>"The chain"</h2>
      <p>
        "Walk from one side of the gap to the other, through every part. A dimension "
        <b>"opens"</b>
        " the gap if making it longer leaves more room, and "
        <b>"closes"</b>
        " it otherwise. Their order makes no difference. A negative gap is an interference."
      </p>
    </div>
    <div>
      <h2>"The worst case"</h2>
      <p>
        "Every part is at whichever limit hurts most, all at once. This is exact, and it's the only ground on which a fit is guaranteed. It covers the dimensions that you enter, so add one for any heat, load or flatness that matters."
      </p>
    </div>
    <div>
      <h2>"The likely spread"</h2>
      <p>
        "This is the root sum of squares, which holds 99.73% of assemblies if each part is independent, normally distributed and centered in its band, with the band at ±3σ. One-off parts and worn tools often aren't, so treat it as an estimate."
      </p>
    </div>
  </section>
}

// A trial's path, drawn with its yards from left to right and the harder steps higher up.
import ../rules/game { Game }
import ../rules/trial { Step, last_step }

fn x_of(round: Int, yards: Int) -> Int { 48 + 282 * round / (yards - 1) }
fn y_of(step: Step) -> Int { 10 + 14 * (last_step - step) }

pub view TrialPath(finished: Game) {
  steps = finished.steps else return
  limit = finished.limit()

  <figure>
    <svg
      class="path"
      viewBox="0 0 344 176"
      role="img"
      aria-label="Your path: steps {steps.map(it => "{it}").join(", ")}"
    >
      for step in 1..=last_step {
        <g class="step" class.limit={step == limit}>
          <line x1="36" x2="342" y1={y_of(step)} y2={y_of(step)}/>
          <text x="30" y={y_of(step) + 4}>{step}</text>
        </g>
      }
      <text transform="translate(9 80) rotate(-90)">"Step"</text>
      <text x="17" y="173">"Yard"</text>
      for round in 1..steps.size {
        <line
          class="leg"
          x1={x_of(round - 1, steps.size)}
          y1={y_of(steps[round - 1])}
          x2={x_of(round, steps.size)}
          y2={y_of(steps[round])}
        />
      }
      for round, marked in finished.cards key round {
        x = x_of(round, steps.size)
        <g class="stop" transform="translate({x} {y_of(steps[round])})">
          if marked.is_calm() { <Ring/> }
          if marked.is_read() { <Dot/> } else { <Cross/> }
        </g>
        <text x={x} y="173">{round + 1}</text>
      }
    </svg>
    <figcaption>
      <Legend label="read"><Dot/></Legend>
      <Legend label="misread"><Cross/></Legend>
      <Legend label="calm"><Ring/></Legend>
    </figcaption>
  </figure>
}

view Dot() { <circle class="dot" r="4.5"/> }
view Cross() { <path class="cross" d="M-4-4L4 4M-4 4L4-4"/> }
view Ring() { <circle class="ring" r="8"/> }

view Legend(label: Str, children: view()) {
  <span><svg viewBox="-9 -9 18 18" aria-hidden="true">children()</svg>{label}</span>
}

// The picture of the valley, drawn from the back to the front.
import ../panel/forecast
import ../rules/land { is_field }
import ../rules/valley { plots }
import ../state/draft
import ../state/looking_back
import ../state/shown
import ./backdrop { Backdrop }
import ./course { ComingShadow, Course, FurtherCourse }
import ./dragging
import ./field { Field }
import ./ground { Ground }
import ./kingdom { Kingdom, Shadow }
import ./layout
import ./past_word { ChainNumbers, Seized }
import ./tax { FallingCoins }
import ./trail { Trail }

pub view Scene() {
  outlook = shown.outlook

  <svg
    id="valley"
    viewBox="0 0 {layout.width} {layout.height}"
    role="group"
    aria-label="The valley"
    on.pointermove={dragging.follow(event)}
    on.pointerup={dragging.let_go(event)}
    on.pointercancel={dragging.release()}
  >
    <g class="scenery" aria-hidden="true">
      <Backdrop/>
      <Ground land={outlook.land} kingdom={outlook.forecast.first()}/>
      if outlook.forecast.first() is some(over) {
        <Shadow over={over}/>
      }
      <Kingdom over={outlook.forecast.first()}/>
      if looking_back.choice is some(choice) { <Seized fields={choice.seized}/> }
      if outlook.forecast.get(forecast.outlined) is some(kingdom) {
        <ComingShadow kingdom={kingdom}/>
      }
      <Trail
        fields={shown.chain}
        family={outlook.mover}
        is_word={draft.can_claim or looking_back.shows_hint}
      />
      if looking_back.past is some(past) {
        <FurtherCourse forecast={outlook.forecast} further={past.further} chain={shown.chain}/>
        <ChainNumbers chain={shown.chain} forecast={outlook.forecast}/>
      }
      <Course forecast={outlook.forecast}/>
    </g>
    for field in plots.filter(is_field) {
      <Field field={field} outlook={outlook} is_chosen={shown.chain.has(field)}/>
    }
    if shown.is_paying and outlook.forecast.first() is some(over) {
      <FallingCoins land={outlook.land} over={over}/>
    }
  </svg>
}

// The screen with the two maps at full size, and what they show.
import ../map/findings { summarize }
import ../paint/map_plate { Band }
import ../paint/pen { percent_across }
import ../rules/cards { Trick }
import ../rules/plate { Crowding }
import ../rules/spot { spots }
import ../rules/survey { Scope, Survey }
import ../show
import ./breakdown { Breakdown, RegionTable }
import ./keepsakes { Keepsakes }
import ./logbooks { LogbookButton }
import ./map_canvas { MapCanvas, MapCaption }
import ./notices { Notices }

pub view Atlas() {
  var crowding: Crowding? = none
  live easy = Survey.of(show.logbook.attempts, Scope { trick: :one_card, crowding: @crowding })
  live hard = Survey.of(show.logbook.attempts, Scope { trick: :three_cards, crowding: @crowding })
  live summary = summarize(@easy, @hard)

  <div class="atlas">
    <div class="toolbar"><LogbookButton/></div>
    <Notices/>
    <header>
      <h2>{@summary.headline}</h2>
      <p>{@summary.detail}</p>
    </header>
    <div class="maps">
      <LargeMap trick={:one_card} survey={@easy} baseline={none}/>
      <div class="key">
        <button class="primary" autofocus on.click={show.open(:theater)}>"On with the show"</button>
        <CrowdingChoice crowding={edit @crowding}/>
        <Legend/>
      </div>
      <LargeMap trick={:three_cards} survey={@hard} baseline={@easy}/>
    </div>
    <Breakdown easy={@easy} hard={@hard}/>
    <RegionTable easy={@easy} hard={@hard}/>
    <Keepsakes easy={@easy} hard={@hard} crowding={@crowding}/>
  </div>
}

view CrowdingChoice(edit crowding: Crowding?) {
  <div>
    <p class="eyebrow">"Crowding"</p>
    <div class="choices" role="group" aria-label="Crowding">
      <button class="small" aria-pressed={@crowding is none} on.click={@crowding = none}>
        "All"
      </button>
      for choice in Crowding.all {
        <button
          class="small"
          aria-pressed={@crowding == choice}
          data-tip="Only the trials with {choice.detail}"
          on.click={@crowding = choice}
        >
          {choice.label}
        </button>
      }
    </div>
  </div>
}

view LargeMap(trick: Trick, survey: Survey, baseline: Survey?) {
  <figure data-trick={trick.name}>
    <div class="dish">
      <MapCanvas trick={trick} survey={survey} baseline={baseline}/>
      for spot in spots key spot.label() {
        <span
          class="region"
          style.left="{percent_across(spot.position().x)}%"
          style.top="{percent_across(spot.position().y)}%"
          data-tip="{spot.label()}: {survey.at(spot).describe()}"
        ></span>
      }
    </div>
    <MapCaption trick={trick} survey={survey}/>
  </figure>
}

view Legend() {
  <div class="legend">
    <p class="eyebrow">"Wobbles caught"</p>
    <div class="ramp" aria-hidden="true">
      for band in Band.all { <i style.background-color={band.color}></i> }
    </div>
    <p class="ends"><span>"None"</span><span>"Half"</span><span>"All"</span></p>
    <ul>
      <li><i class="reach"></i>"Your reach: the blue side, where you catch at least half"</li>
      <li><i class="baseline"></i>"Your one-card reach, for comparison"</li>
      <li><i class="bare"></i>"Bare china is untested"</li>
      <li><i class="sounding"></i>"A bigger dot has more trials"</li>
    </ul>
  </div>
}

// The screen where the show is played.
import ../desk
import ../onstage
import ../rules/cards { Trick }
import ../rules/survey { Scope, Survey }
import ./map_canvas { MapCanvas, MapCaption }
import ./playbill { Playbill }
import ./stage { Stage }

pub view Theater() {
  <div class="theater">
    <Stage/>
    <div class="wing before"><Playbill/></div>
    <section class="wing after" class.dimmed={onstage.is_in_trial} aria-label="Your maps so far">
      for trick in Trick.all { <SmallMap trick={trick}/> }
    </section>
  </div>
}

view SmallMap(trick: Trick) {
  live survey = Survey.of(desk.logbook.attempts, Scope { trick })

  <figure>
    <MapCanvas label={trick.label} trick={trick} survey={@survey}/>
    <MapCaption label={trick.label} survey={@survey}/>
  </figure>
}

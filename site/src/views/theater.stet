// The screen where the show is played.
import ./playbill { Playbill }
import ./stage { Stage }

pub view Theater() {
  <div class="theater">
    <Stage/>
    <div class="wing before"><Playbill/></div>
  </div>
}

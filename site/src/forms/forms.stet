import ./backup { Backup }
import ./editor
import ./help { Help }
import ./limit_form { LimitForm }
import ./traveler_form { TravelerForm }
import ./trip_form { TripForm }

pub view OpenForm() {
  match editor.form {
    none => {}
    some(:trip(original)) => <TripForm key={original?.id} original={original}/>
    some(:limit(original)) => <LimitForm key={original?.id} original={original}/>
    some(:traveler(original)) => <TravelerForm key={original?.id} original={original}/>
    some(:backup) => <Backup/>
    some(:help) => <Help/>
  }
}

import ./backup { Backup }
import ./days_used { DaysUsed }
import ./editor
import ./help { Help }
import ./limit_form { LimitForm }
import ./traveler_form { TravelerForm }
import ./trip_form { TripForm }

pub view OpenForm() {
  match editor.form {
    none => {}
    some(:trip(original)) => <TripForm key={original?.id} original={original}/>
    some(:limit(original)) => <LimitForm key={original?.id} original={original}/>
    some(:traveler(original)) => <TravelerForm key={original?.id} original={original}/>
    some(:days_used(limit_id)) => <DaysUsed limit_id={limit_id}/>
    some(:backup) => <Backup/>
    some(:help) => <Help/>
  }
}

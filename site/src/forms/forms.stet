import ./editor
import ./limit_form { LimitForm }
import ./trip_form { TripForm }

pub view OpenForm() {
  match editor.form {
    none => {}
    some(:trip(original)) => <TripForm key={original?.id} original={original}/>
    some(:limit(original)) => <LimitForm key={original?.id} original={original}/>
  }
}

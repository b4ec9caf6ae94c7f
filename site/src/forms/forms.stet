import ./editor
import ./trip_form { TripForm }

pub view OpenForm() {
  match editor.form {
    none => {}
    some(:trip(original)) => <TripForm key={original?.id} original={original}/>
  }
}

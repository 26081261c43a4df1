// What the page says when the office is changed, or can't be.
import widgets/toasts
import ./rules/calendar { month_in_words }
import ./rules/cubicle { Station }
import ./rules/office { Office, Refusal }

pub fn new_station(station: Station, office: Office) {
  message = match office.entry_for(station) {
    :open(_) => "New station: {station.name}"
    :opens_in(month) => "New station: {station.name}, opens {month_in_words(month)}"
  }

  toasts.show(message, duration: 3s)
}

pub fn no_room() {
  toasts.show("There's no room. People have to be able to get past.", duration: 3s)
}

pub fn taken_back() { toasts.show("Cubicle taken back.", duration: 3s) }

pub fn not_taken_back(refusal: Refusal, can_press_again: Bool) {
  reason: Text = match refusal {
    :station(name) => "“{name}” can't be taken back. Stations keep their names for good."
    :not_yours => "That cubicle has already gone."
  }

  toasts.show(
    reason + (if can_press_again { " Press again for the cubicle before it." } else { "" })
  )
}

pub fn office_busy() {
  toasts.show("The office was busy, so that wasn't done. Try again.", kind: :warning)
}

// This shows until it's dismissed or its caller is stopped. Only a toast with a button does that.
pub fn office_lost() {
  message = "Your saved office couldn't be opened, so this is a new one."
  _ = await toasts.show_with_button(message, "OK", kind: :warning, duration: 0s)
}

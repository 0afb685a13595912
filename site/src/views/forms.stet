// The dialogs that write in the diary. Any screen can open one, and the layout draws it.
import ./delivery_form { DeliveryForm }

pub type Form = delivery(delivery_form.Start)

var current: Form? = none

pub fn open(form: Form) { @current = form }

pub fn close() { @current = none }

pub view OpenForm() {
  if @current is some(shown) {
    match shown {
      :delivery(start) => <DeliveryForm start={start}/>
    }
  }
}

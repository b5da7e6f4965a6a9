// The order for several days. It lasts while other tools are open, but isn't saved.
import ./order_form { OrderForm }

pub var form = OrderForm {}

pub fn change(make_change: pure fn(edit OrderForm)) { make_change(edit @form) }

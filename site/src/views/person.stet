import avatar { Avatar }
import ../state

// A customer's initials. Customers take the colors in turn, so neighbors never look alike.
pub view Initials(id: Int, is_small: Bool = false) {
  at = state.trip.customers.find_where(it => it.id == id) else return

  <Avatar
    name={state.trip.customers[at].name}
    class="color-{at % 6 + 1}"
    class.tiny={is_small}
    aria-hidden="true"
  />
}

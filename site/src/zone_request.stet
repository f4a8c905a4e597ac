// A request for another time zone, with the buttons that answer it.
import calls
import widgets/toasts
import ../../src/calendar { Calendar }
import ../../src/zone_requests { ZoneReview }
import ./wording

// This stays in place while nothing is waiting, so that it notices one request following another.
pub view ZoneRequestCard(ours: Calendar, waiting: ZoneReview?) {
  live decision = calls.deciding_on(waiting)

  fn accept() {
    await Server.zone_requests.accept(ours.id, @decision.seen)
    toasts.show("Agreed. The time zone has changed.", kind: :success)
  }

  if waiting is some(request) {
    is_mine = request.author == ours.my_home
    <div class="card stack zone-request">
      <hgroup>
        <h2>"{ours.names.parent(request.author)} asked to change the time zone"</h2>
        <p>
          if is_mine {
            "Nothing changes unless {ours.names.parent(request.author.other())} accepts."
          } else {
            "Nothing changes unless you accept."
          }
        </p>
      </hgroup>
      <p>
        "From " <strong>{wording.zone(request.present_zone)}</strong>
        " to " <strong>{wording.zone(request.zone)}</strong>
      </p>
      if request.new_today is some(date) {
        <p class="alert warning">
          "Accepting now would move today on to {wording.day(date, ours.today)}. Earlier nights would have passed, and any proposal for them would expire. Changing back wouldn't undo that."
        </p>
      }
      <div class="row">
        if is_mine {
          <button on.click={await Server.zone_requests.withdraw(ours.id, request.id)}>
            "Withdraw the request"
          </button>
        } else {
          <button class="primary" on.click={await accept()}>"Accept the time zone"</button>
          <button on.click={await Server.zone_requests.decline(ours.id, @decision.seen)}>
            "Decline"
          </button>
        }
      </div>
    </div>
  }
}

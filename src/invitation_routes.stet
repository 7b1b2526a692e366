// Sending, accepting and turning down invitations to govern together.
import error
import json { Json }
import server/http { Created, Reply, Request, Response, SignedIn }
import server/private_rows { Private }
import server/verbs { Verbs }
import ./access { Viewer }
import ./chamber
import ./invitation { Invitation }
import ./retries
import ./state { State, contents, database }

pub fn add_routes(edit router: http.Router<Text>) {
  router.read("GET /chambers/:id/invitations", list)
  router.write("POST /chambers/:id/invitations", invite)
  router.write("POST /chambers/:id/invitations/:invitation/acceptance", accept)
  router.write("DELETE /chambers/:id/invitations/:invitation", call_off)
}

pub data InvitationView is Json { id: Text, from: Text, to: Text, status: Status }
type Status = open | accepted

fn view(viewer: Viewer, id: Str, sent: Invitation) -> InvitationView {
  claim viewer.chamber.names(sent.from, result.from) and viewer.chamber.names(sent.to, result.to)
  claim result.id == id and (result.status is :accepted) == sent.is_accepted

  InvitationView {
    id,
    from: viewer.chamber.party_name(sent.from),
    to: viewer.chamber.party_name(sent.to),
    status: if sent.is_accepted { :accepted } else { :open },
  }
}

fn list(caller: SignedIn<Text>, request: Request, id: Str) -> List<InvitationView> {
  database.read(request, state => invitations_view(state, access.viewer_for(state, caller, id)))
}

pub fn invitations_view(state: State, viewer: Viewer) -> List<InvitationView> {
  viewer.own_invitations(state).map(((id, sent)) => view(viewer, id, sent))
}

pub data NewInvitation is Json { party: Text }

fn invite(caller: SignedIn<Text>, request: Request, id: Str, new: NewInvitation) -> Response {
  database.write(request, caller, (state, tx) => {
    send_invitation(edit state, access.writer_for(state, tx, id), tx.new_id(), new)
  })
}

// It isn't refused for what the other party has agreed to, since that's secret.
pub fn send_invitation(
  edit state: State,
  viewer: Viewer,
  invitation: Str,
  new: NewInvitation,
) -> Response {
  claim if succeeds {
    state.fits_with_others((viewer.chamber_id(), invitation), is_new: true)
  }

  claim if succeeds {
    contents(state.invitations.row((viewer.chamber_id(), invitation))) is some(saved)
      and viewer.chamber.party_named(new.party) == saved.to
  }

  id = viewer.chamber_id()
  us = viewer.party()
  if viewer.chamber.stage is not :in_session(_) { fail chamber.not_in_session() }
  them = viewer.other_party(new.party)
  elected = viewer.house(state)
  if them == elected.government or (us == elected.government and elected.partners.has(them)) {
    fail error.conflict("That party is already in office.", code: "in_office")
  }

  standing = viewer.own_invitations(state)
  if standing.any(((_, other)) => other.is_accepted_by(us)) { fail already_accepted_one() }
  if standing.any(((_, other)) => other.to == them) {
    fail error.conflict("You have already invited that party.", code: "already_invited")
  }

  sent = Invitation { from: us, to: them }
  state.invitations.insert((id, invitation), Private(id, sent))
  Created(view(viewer, invitation, sent)).respond()
}

fn already_accepted_one() -> error.Error {
  error.conflict("You have accepted an invitation today.", code: "already_committed")
}

fn accept(caller: SignedIn<Text>, request: Request, id: Str, invitation: Str) -> Response {
  database.write(request, retries.without_key(caller), (state, tx) => {
    accept_invitation(edit state, access.writer_for(state, tx, id), invitation)
  })
}

pub fn accept_invitation(edit state: State, viewer: Viewer, invitation: Str) -> Response {
  claim if succeeds {
    state.fits_with_others((viewer.chamber_id(), invitation), is_new: false)
  }

  id = viewer.chamber_id()
  us = viewer.party()
  sent = viewer.invitation(state, invitation)
  if sent.to != us {
    fail error.forbidden("That's your own invitation.", code: "own_offer")
  }

  standing = viewer.own_invitations(state)
  if standing.any(((other_id, other)) => other_id != invitation and other.is_accepted_by(us)) {
    fail already_accepted_one()
  }

  if standing.any(((_, other)) => other.from == us) {
    fail error.conflict("You have an invitation of your own out.", code: "already_committed")
  }

  agreed = Invitation { ..sent, is_accepted: true }
  state.invitations.put((id, invitation), Private(id, agreed))
  http.json_of(200, view(viewer, invitation, agreed))
}

// Either side may do this, to withdraw an invitation or to turn it down.
fn call_off(caller: SignedIn<Text>, request: Request, id: Str, invitation: Str) -> Response {
  database.write(request, caller, (state, tx) => {
    end_invitation(edit state, access.writer_for(state, tx, id), invitation)
  })
}

pub fn end_invitation(edit state: State, viewer: Viewer, invitation: Str) -> Response {
  if viewer.invitation(state, invitation).is_accepted {
    fail error.conflict("An accepted invitation can't be called off.", code: "already_accepted")
  }

  state.invitations.remove((viewer.chamber_id(), invitation))
  http.empty(204)
}

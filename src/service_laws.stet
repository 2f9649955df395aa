// The terms that `respond`'s claims are stated in. Each is about the calls that it has made. None
// of this runs.
part of service

// ## What was asked

// Whether the datagram gives this order, and has the token.
spec fn is_ordered(order: Order, datagram: [u8], token: Token) -> Bool {
  any protocol.parse(source) returned request {
    source == datagram and order_in(request) == order and has_token(request, token)
  }
}

spec fn order_in(request: Request) -> Order? {
  match request {
    :pin(asked) => Order.pin(asked.word)
    :teach(asked) => Order.teach(asked.template)
    :forget(asked) => Order.forget(asked.template)
    :report(_) | :templates(_) => none
  }
}

// Whether the datagram asks for the list of templates, and has the token.
spec fn may_list(datagram: [u8], token: Token) -> Bool {
  any protocol.parse(source) returned request {
    source == datagram and request is :templates(_) and has_token(request, token)
  }
}

spec fn has_token(request: Request, token: Token) -> Bool {
  request.token() is some(given) and token.matches(given)
}

// The reply to a wrong guess depends on the datagram alone, so it says nothing more of the token.
spec fn reply_to_wrong_token(datagram: [u8]) -> Text {
  refusal = Refusal { error: :forbidden, detail: "wrong token" }
  protocol.reply(protocol.envelope(datagram)?.id, refusal)
}

// ## What was done and answered

// Whether `group` gave this answer to the datagram's report.
spec fn is_answer_to(datagram: [u8], answer: Grouped) -> Bool {
  any protocol.parse(source) returned request {
    source == datagram and request is :report(asked) and group(asked) returned answer
  }
}

spec fn was_carried_out(order: Order) -> Bool {
  any orders.carry_out(_, done) returned _ { done == order }
}

// Whether the response is a reply with this body, and is no refusal.
spec fn has_body<T: Json + Copy + Equal>(response: Response?, expected: T) -> Bool {
  any protocol.reply<T>(_, body) returned text {
    body == expected and response == Response { reply: text }
  }
}

spec fn confirms(response: Response?, order: Order) -> Bool {
  match order {
    :pin(word) => has_body(response, Pinned { pinned: word })
    :teach(template) => has_body(response, Taught { taught: template })
    :forget(template) => has_body(response, Forgotten { forgotten: template })
  }
}

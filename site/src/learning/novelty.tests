fn is_known(proposed: Str, saved: Str) -> Bool {
  Fingerprint(template.parse(proposed)).is_mostly_in(Fingerprint(template.parse(saved)))
}

const request = `Hi {Name}, please sign the form and send it back to me today.`

expect is_known(request, `Hello {Client}! Please sign the form and send it back to me soon.`)
expect is_known(request, "{request} We will then open your account and post you a card.")
expect not is_known("{request} We will then open your account and post you a card.", request)
expect not is_known(request, "")

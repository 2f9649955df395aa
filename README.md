# Error Group Numbers

A UDP server that gives each error message a lasting group number. It learns which words vary, and keeps different failures apart.

## Running it

    stet build
    OPERATOR_TOKEN=change-this-long-token tmp/main --listen 127.0.0.1:9000 --data data

The token needs at least 16 bytes. Keep the port on a private network: nothing is encrypted, anyone may report, and a reply can be several times the size of its request. The numbers live in the data folder, so deleting it or restoring an older copy lets them be given out again. Set `DATA_THERE=1` after the first run, and the server won't start without its data.

## The protocol

A request is one JSON object in one datagram, and so is its reply. To try it in bash:

    ask() { (exec 3<>/dev/udp/127.0.0.1/9000; printf %s "$1" >&3; timeout 2 dd bs=64k count=1 status=none <&3; echo); }

    ask '{"op":"report","message":"order 17 got status 500","frames":["charge","main"]}'
    # {"group":1,"template":"order 17 got status 500","values":[]}
    ask '{"op":"report","message":"order 18 got status 502","frames":["charge","main"]}'
    # {"group":1,"template":"order {} got status {}","values":["18","502"]}
    ask '{"op":"pin","token":"change-this-long-token","word":"404"}'
    # {"pinned":"404"}
    ask '{"op":"report","id":"a7","message":"order 19 got status 404","frames":["charge","main"]}'
    # {"id":"a7","group":2,"template":"order 19 got status 404","values":[]}

In a template, `{}` is a blank and a message's own braces are doubled, so Python's `template.format(*values)` fills it.

A `message` may have 8,192 bytes and a pinned `word` 1,024. `frames` is optional, with up to 100 texts. Any request may have an `id`, a text of up to 128 bytes that comes back in the reply. Replies can be lost or reordered, and it's always safe to send a request again.

A refusal is `{"error":…,"detail":…}`. A datagram that isn't a JSON object with an `op` gets no reply.

| Error | Meaning |
|-|-|
| `bad_request` | A field is missing, unknown, invalid or too large. |
| `forbidden` | The token is wrong. |
| `crowded` | The message needs a new group, but 2,000 groups, or about 4 MB of them, already have its frames and punctuation. |
| `unavailable` | The server couldn't confirm a save, as when its disk or memory is full. Try again later. |

## How messages are grouped

A message is split into words at spaces and punctuation. A word is a *value* if it has a digit, `/`, `\` or `@`, or stands alone in quotes. Any other word is *plain*.

A message joins the oldest group that has the same frames, spaces and punctuation, and a template that's close enough. Otherwise it starts a new group.
- Values may vary freely, as long as one plain word stays.
- Each plain word that varies takes two that don't. So `unknown user ann` and `unknown user bo` share a group, but `connection refused` and `connection reset` don't.
- Once 20 groups with a message's frames differ from it in the same places, as with `ann can't follow bo`, its new group takes any words there. This needs at least one frame.
- A pinned word never varies. Pin the words that tell failures apart, such as `404` or `denied`. A pin holds from its reply on, and can't change replies that were already sent.

## What's proved

- Filling the returned template with the returned values gives the message, byte for byte.
- No returned value is a pinned word.
- Messages that have the same number have the same frames, and the same pinned words in the same places.
- A message gets the same number again, whatever is learned in between, until a word in one of its blanks is pinned.
- A new group's number is higher than every other. No change removes a group or a pin, and a group only changes by gaining or widening blanks. Those rules on changes are also checked before each save.
- A template that has a blank still has a plain word.

The proofs take the word of the library's store. The rest is only tested: that numbers and pins survive restarts, crashes and power cuts; requests that race; reading and writing JSON; the token check; the limits; where words begin and end; and whether the grouping is what a person would choose.

## The code

In src/, `words` splits a message, `template` compares and widens, and `notation` writes a template out. `state` holds the groups and the `pins`. `datagrams` receives requests, `protocol` parses them and `service` carries them out, with `operator` to check the token. The two `_laws` files hold proofs.

// What the digest needs to know about one complete message.
import zone
import extra/mime
import ./deliveries
import ./message_ids
import ./separator

pub data Post {
  position: Size,  // its place among the mailbox's posts
  bytes: [u8],     // the whole delivery, as the mailbox has it
  arrival: Moment?,
  id: Text?,
  answered_ids: List<Text>,
  subject: Text = "",
  author: Text = "",
  address: Text? = none,  // the first in its From field
}

// Reads a complete delivery.
pub fn read(position: Size, bytes: [u8], local: zone.Zone) -> Post {
  from bytes

  headers = mime.Headers.parse(separator.skip_earlier(deliveries.message(bytes)))
  sender = sender_of(headers)
  Post {
    position,
    bytes,
    arrival: separator.arrival(bytes.cut('\n').0, local),
    id: ids_in(headers, "message-id").first(),
    answered_ids: ids_in(headers, "references") + ids_in(headers, "in-reply-to"),
    subject: headers.get_text("subject") else "",
    author: sender.map(found => name_of(found)) else "",
    address: sender.map(found => found.address),
  }
}

pub fn Post.is_from(self, addresses: [Text]) -> Bool {
  @address is some(own) and addresses.any(address => own.equals_no_case_ascii(address))
}

fn ids_in(headers: mime.Headers, field: Str) -> List<Text> {
  headers.get_all(field).flat_map(value => message_ids.parse(value))
}

fn sender_of(headers: mime.Headers) -> mime.Mailbox? {
  mime.parse_mailboxes_lossy(try headers.get("from")).first()
}

fn name_of(sender: mime.Mailbox) -> Text {
  if sender.name.is_blank() { sender.address } else { sender.name }
}

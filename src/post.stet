// What the digest needs to know about one complete message.
import zone
import extra/mime
import ./deliveries
import ./message_ids
import ./separator

pub data Post {
  position: Size,  // its place among the mailbox's posts
  bytes: [u8],     // the whole delivery, as the mailbox has it
  arrival: Moment?,
  id: Text?,
  answered_ids: List<Text>,
  subject: Text = "",
  author: Text = "",
  address: Text? = none,  // the first in its From field
}

// Reads a complete delivery.
pub fn read(position: Size, bytes: [u8], local: zone.Zone) -> Post {
  from bytes
  claim result.id == message_ids.own(deliveries.header(bytes))

  headers = deliveries.header(bytes)
  sender = sender_of(headers)
  Post {
    position,
    bytes,
    arrival: separator.arrival(bytes.cut('\n').0, local),
    id: message_ids.own(headers),
    answered_ids: message_ids.in_fields(headers, "references")
      + message_ids.in_fields(headers, "in-reply-to"),
    subject: headers.get_text("subject") else "",
    author: sender.map(found => name_of(found)) else "",
    address: sender.map(found => found.address),
  }
}

pub fn Post.is_from(self, addresses: [Text]) -> Bool {
  @address is some(own) and addresses.any(address => own.equals_no_case_ascii(address))
}

fn sender_of(headers: mime.Headers) -> mime.Mailbox? {
  mime.parse_mailboxes_lossy(try headers.get("from")).first()
}

fn name_of(sender: mime.Mailbox) -> Text {
  if sender.name.is_blank() { sender.address } else { sender.name }
}

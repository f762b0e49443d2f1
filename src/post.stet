// What the digest needs to know about one complete message.
import zone
import extra/mime
import ./deliveries
import ./message_ids
import ./separator

pub data Post {
  position: Size,  // its place among the mailbox's posts
  bytes: [u8],     // the whole delivery, as the mailbox has it
  arrival: Moment?,
  id: Text?,
  answered_ids: List<Text>,
  subject: Text = "",
  author: Text = "",
}

// Reads a complete delivery.
pub fn read(position: Size, bytes: [u8], local: zone.Zone) -> Post {
  from bytes

  headers = mime.Headers.parse(separator.skip_earlier(deliveries.message(bytes)))
  Post {
    position,
    bytes,
    arrival: separator.arrival(bytes.cut('\n').0, local),
    id: ids_in(headers, "message-id").first(),
    answered_ids: ids_in(headers, "references") + ids_in(headers, "in-reply-to"),
    subject: headers.get_text("subject") else "",
    author: author_of(headers),
  }
}

fn ids_in(headers: mime.Headers, field: Str) -> List<Text> {
  headers.get_all(field).flat_map(value => message_ids.parse(value))
}

fn author_of(headers: mime.Headers) -> Text {
  senders = mime.parse_mailboxes_lossy(headers.get("from") else [])
  sender = senders.first() else return ""
  if sender.name.is_blank() { sender.address } else { sender.name }
}

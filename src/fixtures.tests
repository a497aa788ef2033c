// Helpers that several modules' tests share.
import ./batch { Frame, Record }
import ./bits { Width }
import ./scale { Scale }
import ./schema { Field, FieldName }

pub fn unsigned(name: FieldName, width: Width, scale: Str = "1") -> Field {
  Field { name, width, is_signed: false, scale: Scale.read(scale) else panic("that's a scale") }
}

pub fn signed(name: FieldName, width: Width, scale: Str = "1") -> Field {
  Field { ..unsigned(name, width, scale), is_signed: true }
}

pub fn frame(unix_seconds: u32, payload: [u8]) -> Record { :frame(Frame { unix_seconds, payload }) }

// Writes a batch as a sensor would.
pub fn encode(records: [Record]) -> List<u8> {
  var bytes = List<u8>()
  for record in records {
    match record {
      :marker(version) => {
        bytes.push(1)
        bytes.put_be16(u16(version))
      }
      :frame(sent) => {
        bytes.push(2)
        bytes.put_be32(sent.unix_seconds)
        bytes.put_be16(u16(sent.payload.size))
        bytes.extend(sent.payload)
      }
    }
  }

  bytes
}

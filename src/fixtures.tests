// Helpers that several modules' tests share.
import ./bits { Width }
import ./scale { Scale }
import ./schema { Field, FieldName }

pub fn unsigned(name: FieldName, width: Width, scale: Str = "1") -> Field {
  Field { name, width, is_signed: false, scale: Scale.read(scale) else panic("that's a scale") }
}

pub fn signed(name: FieldName, width: Width, scale: Str = "1") -> Field {
  Field { ..unsigned(name, width, scale), is_signed: true }
}

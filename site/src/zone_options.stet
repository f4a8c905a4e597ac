// A time zone, as the forms that search for one list it.
import widgets/combobox
import ./wording

pub fn zone_option(zone: Str) -> combobox.Option {
  combobox.Option { value: zone, label: wording.zone(zone) }
}

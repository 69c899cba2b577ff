// What a withdrawal looks like on the command line, and in a listing.
import cli
import system
import ./archive { Archive }
import ./channels { Channel }
import ./grid { Span }
import ./ledger_file
import ./ledgers { Reason, Withdrawal }
import ./readings { Fingerprint, Revision }
import ./scopes { Scope }

pub data PacketOption { fingerprint: Fingerprint }

pub PacketOption is Shown, FromText {
  misfit = "must be a fingerprint of six hex digits, such as fd34e1"

  fn text(self) -> Text { @fingerprint.hex(6) }

  fn read(text: Str) -> PacketOption? {
    if text.size != 6 { return none }
    PacketOption { fingerprint: try Fingerprint.of(try text.parse_digits(16)) }
  }
}

pub data Withdraw {
  reason: cli.AnyText,    // why, in 1 to 200 characters
  revision: Revision?,    // only withdraw the readings of this revision
  packet: PacketOption?,  // only withdraw the readings of the packet with this fingerprint
}

pub Withdraw is cli.Cli {
  reason as "--reason TEXT", revision as "--revision N", packet as "--packet FINGERPRINT"
}

// Returns none if the window has no sample time.
pub fn Withdraw.scope(self, span: Span) -> Scope? {
  if span.size() == 0 { return none }
  Scope { span, revision: @revision, packet: @packet?.fingerprint }
}

pub fn Withdraw.checked_reason(self) -> Reason? {
  Reason.of(try system.raw_name_bytes(@reason.text()).into_text())
}

pub const header = "channel,number,from,to,revision,packet,state,reason\n"

fn quoted(cell: Str) -> Text {
  if cell.has(',') or cell.has('"') { `"` + cell.replace(`"`, `""`) + `"` } else { cell }
}

fn row(channel: Channel, number: Int, withdrawal: Withdrawal) -> Text {
  span = withdrawal.scope.span
  (from, to) = (grid.time_text(span.start, channel.rate), grid.time_text(span.end, channel.rate))
  revision = withdrawal.scope.revision.map(given => "{given}") else ""
  packet = withdrawal.scope.packet.map(given => given.hex(6)) else ""
  (state, reason) = (withdrawal.state.name, quoted(withdrawal.reason))
  "{channel},{number},{from},{to},{revision},{packet},{state},{reason}\n"
}

// Lists the withdrawals that share a tick with a window.
pub fn print<E>(archive: Archive, channel: Channel, window: Span, add: fn([u8]) fails E) {
  folder = archive.folder_of(channel) else return
  for at, withdrawal in ledger_file.load(folder).withdrawals {
    if withdrawal.scope.span.overlap(window) is not none { add(row(channel, at + 1, withdrawal)) }
  }
}

// One file on its way from a sender to its recipients. Nothing here does input or output.
import server/store
import ./layout { Layout }

pub type Transfer {
  pub readonly sender: Text,
  pub readonly file_name: Text,
  pub readonly layout: Layout,
  pub readonly recipients: List<Text>,
}

pub Transfer is store.Row

pub fn Transfer.new(sender: Str, file_name: Str, layout: Layout, names: [Text]) -> Transfer {
  Transfer { sender, file_name, layout, recipients: copy names }
}

// Why a restore stops. It's a plain value, so that it can be passed from one thread to the next.
import io
import ./container { ContainerId }
import ./store { StoreError }

pub type RestoreError =
  | damaged_container(ContainerId)
  | damaged_recipe
  | wrong_digest
  | unreadable(io.Error)

pub RestoreError is Shown {
  fn text(self) -> LogLine {
    match self {
      :damaged_container(id) => "container {store.file_name(id)} is damaged"
      :damaged_recipe => StoreError.damaged_recipe.message
      :wrong_digest => "the restored bytes don't have the backup's SHA-256"
      :unreadable(reason) => "{reason}"
    }
  }
}

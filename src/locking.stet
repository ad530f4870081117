// A folder together with its lock. Other modules can't make one any other way, or take the lock out
// of one. So a function that's lent a Locked holds that very folder's lock until it returns.
import io

pub program_only type Locked { pub readonly folder: io.Folder, lock: io.Lock }

// Waits until no other command holds the folder's lock. Dropping the result releases it.
pub fn Locked.new(take folder: io.Folder) -> Locked {
  claim if succeeds {
    result.folder == old folder and any io.Folder.lock(owner, _, is_shared) returned lock {
      owner == result.folder and not is_shared and lock == result.lock
    }
  }

  lock = folder.lock()
  Locked { folder, lock }
}

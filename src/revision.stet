// The commands that drop or alter an accepted part. Each holds the part's name throughout.
import ./part { Name }
import ./shop { PartWithdrawn, PlateNumber, Shop }
import ./submission { PlateSealed, find, lock_part }

pub data Withdrawal { name: Name, number: PlateNumber, saved_seconds: Int }

// Withdrawing a part again changes nothing, and says which plate it was on.
pub fn withdraw(shop: Shop, name: Name) -> Withdrawal {
  name_lock = lock_part(shop, name)
  location = find(shop, name_lock) catch PartWithdrawn(earlier) {
    return Withdrawal { name, number: earlier.number, saved_seconds: 0 }
  }

  number = location.number
  was = shop.withdraw(name_lock, number) else fail PlateSealed { number }
  Withdrawal { name, number, saved_seconds: was.seconds_for(location.placed.part) }
}

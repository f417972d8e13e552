// What's paid for a lost parcel, and which depots bear it.
import server/store

pub type Money = Decimal(2)
pub type Amount = Money where 0 < it <= 1_000_000_000, "must be 0.01 to 1000000000.00"

pub type Weight = Int where it > 0
pub data Stake { depot: Text, weight: Weight }
pub data Share { depot: Text, amount: Money }

pub type Compensation { pub readonly amount: Amount, pub readonly shares: List<Share> }
  claim @shares.sum(share => share.amount) == @amount
  claim every share in @shares { share.amount >= 0 }

pub Compensation is store.Row
pub Compensation is Equal

// A cent that's left over goes to the share that lost most by rounding, or else the earliest.
pub fn Compensation.split(amount: Amount, stakes: [Stake]) -> Compensation {
  require stakes.size > 0
  claim result.amount == amount and result.shares.size == stakes.size

  // Each depot's share is less than a cent from its exact part.
  spec whole = stakes.sum(stake => stake.weight)
  claim every i, share in result.shares {
    share.depot == stakes[i].depot
      and -whole < share.amount.units * whole - amount.units * stakes[i].weight < whole
  }

  parts = Money(amount).split_by_weights(stakes.map(stake => Int(stake.weight)))
    else panic("the weights are positive")

  shares = List.filled_by(stakes.size, i => Share { depot: stakes[i].depot, amount: parts[i] })
  Compensation { amount, shares }
}

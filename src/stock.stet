// Keeps count of the packets of seed as they're assigned to the treatments.

import ./field { Treatment }
import ./trial { Trial }

type Account { packets: Size, plots: [Size; 2] }  // plots is indexed by treatment

// No packet is assigned that doesn't exist.
pub type Stock { accounts: List<Account> }
  claim every account in @accounts { account.plots[0] + account.plots[1] <= account.packets }

// Begins with one plot of each included variety under each treatment.
pub fn Stock.new(trial: Trial) -> Stock {
  var accounts = List<Account>()
  for variety in 0..trial.varieties.size {
    plots = if trial.includes(variety) { 1 } else { 0 }
    accounts.push(Account { packets: trial.packets(variety), plots: [plots, plots] })
  }

  Stock { accounts }
}

pub fn Stock.packets_left(self, variety: Size) -> Int {
  account = @accounts[variety]
  account.packets - account.plots[0] - account.plots[1]
}

pub fn Stock.assign(edit self, variety: Size, treatment: Treatment) {
  // Both are needed. The first is a contract, which the compiler relies on for the arithmetic
  // below, but a caller that didn't prove it would only get a guard, and could crash. The second
  // makes every caller prove it, but removes no guard.
  require @packets_left(variety) > 0
  proved require @packets_left(variety) > 0

  @accounts[variety].plots[Int(treatment)] += 1
}

pub fn Stock.take_back(edit self, variety: Size, treatment: Treatment) {
  require @plots(variety, treatment) > 1

  @accounts[variety].plots[Int(treatment)] -= 1
}

pub fn Stock.plots(self, variety: Size, treatment: Treatment) -> Size {
  @accounts[variety].plots[Int(treatment)]
}

pub fn Stock.plot_counts(self, treatment: Treatment) -> List<Size> {
  @accounts.map(account => account.plots[Int(treatment)])
}

pub fn Stock.total(self, treatment: Treatment) -> Int {
  @accounts.sum(account => account.plots[Int(treatment)])
}

// The most plots that any variety has under one treatment.
pub fn Stock.most_plots(self) -> Int {
  @accounts.map(account => max(account.plots[0], account.plots[1])).max() else 0
}

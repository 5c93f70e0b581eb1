# Shoppers at the Yogurt Shelf
A library, written in Stet and called from Go, that runs a chilled shelf through deliveries, expiry and choosy shoppers.

## A day at the shelf
1. **Morning.** The cases that are due arrive in the back room, and the shelf is filled from there, oldest packs at the front. It holds as many whole facings as fit its width, times the packs in a facing, and isn't filled again until tomorrow.
2. **Shoppers.** Each comes for one pack. They try their favorite, and then each substitute that they accept, best first. Most look only at the front pack, and some reach behind for the freshest on the shelf. If that pack's date is too near, they move on.
3. **Night.** Packs whose last day it was are discarded. Then each product orders the fewest whole cases that bring its usable stock, with the cases on the way, up to a target.

The target is the expected sales for the delivery days and the safety days, plus one pack for each facing. Expected sales are the average of the last few days at the till, times the days, rounded up. A pack that will expire before the order arrives is only usable as far as sales are expected by then. The shelf opens with one such order, which arrives on the first morning.

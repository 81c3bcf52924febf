// A program that uses the package, to tidy three baskets from a checkout.
import tinysorts { Line }

const milk = 12
const tea = 40

fn main() {
  var lines: List<Line> = [
    Line { product: tea, price: 250, quantity: 1 },
    Line { product: milk, price: 95, quantity: 1 },
    Line { product: tea, price: 250, quantity: 2 },
    Line { product: tea, price: 199, quantity: 1 },  // This one was marked down.
    Line { product: milk, price: 95, quantity: 1 },
    Line { product: tea, price: 250, quantity: 1 },
    Line { product: milk, price: 95, quantity: -1 },  // The milk was put back.
  ]

  var offsets = [0, 4, 4, lines.size]  // The second basket is empty.
  tinysorts.normalize(edit lines, edit offsets)

  for basket in 0..offsets.size - 1 {
    Console.print("basket {basket}")
    for line in lines[offsets[basket]..offsets[basket + 1]] {
      Console.print("  {line.quantity} of product {line.product} at {line.price}")
    }
  }
}

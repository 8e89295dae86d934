// Random filters and records that nest. They draw on a few related paths, so they often overlap.
import random { Rng }
import ./model { Condition, Field, Filter, Literal, Node, Step, Test, Whole, all_values }

pub type Sampler { rng: Rng, paths: List<List<Step>> }

pub fn Sampler.new(seed: u32) -> Sampler {
  var sampler = Sampler { rng: random.new(seed), paths: [[:member(:a)]] }
  for _ in 0..4 {
    step = pick(edit sampler.rng, [Step.items, :items, :member(:a), :member(:b)])
    start = pick(edit sampler.rng, sampler.paths)
    sampler.paths.push(start + [step])
  }

  sampler.paths.push([:member(:b), :items])
  sampler
}

fn pick<T: Copy + Owned>(edit rng: Rng, choices: [T]) -> T { choices[rng.below(choices.size)] }

pub fn Sampler.filter(edit self) -> Filter {
  var conditions = List<Condition>()
  for _ in 0..=@rng.below(3) {
    path = pick(edit @rng, @paths + conditions.map(it => it.path))
    conditions.push(Condition { path, test: @test() })
  }

  Filter { conditions }
}

fn Sampler.test(edit self) -> Test {
  (first, second, bound) = (@literal(), @literal(), Whole(@rng.below(3)))
  pick(edit @rng, [
    Test.equal(first),
    :unequal(first),
    :among(first, second),
    :not_among(first, second),
    :less(bound),
    :at_most(bound),
    :more(bound),
    :at_least(bound),
    :missing,
    :missing,
  ])
}

fn Sampler.literal(edit self) -> Literal {
  whole = Whole(@rng.below(3))
  pick(edit @rng, [Literal.number(whole), :number(whole), :text(whole), :boolean(whole > 0)])
}

pub fn Sampler.record(edit self) -> Node {
  var record = Node.object(Map())
  for _ in 0..@rng.below(16) {
    value = pick(edit @rng, all_values())
    skipped = pick(edit @rng, [Node.null, :huge_number, :list([]), :object(Map<Field, Node>())])
    leaf = if @rng.below(4) == 0 { skipped } else { Node.value(value) }
    record = record.with_leaf(pick(edit @rng, @paths), leaf)
  }

  record
}

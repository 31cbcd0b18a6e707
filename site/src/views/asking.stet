// The screen of questions to send back, where their answers are also entered.
import icons { Icon }
import ../reading/product_row { ProductRow }
import ../rules/customer { Customer, PackageCount, Packages }
import ../rules/line { Item }
import ../rules/names { Name }
import ../rules/product { Product }
import ../rules/questions { Question, reply_to, taking_off }
import ../rules/request { Quote }
import ../state
import ./clipboard
import ./person { Initials }
import ./product_form { ProductForm }
import ./product_picker { ProductPicker }

pub view Questions() {
  <div class="screen" tabindex="-1">
    if state.question_count == 0 {
      <div class="empty panel">
        <Icon name={icons.circle_check}/>
        <h2>"Nothing to ask"</h2>
        <p>"When a message is unclear, a question to send back appears here."</p>
      </div>
    } else {
      <hgroup>
        <h2>"Questions to send back"</h2>
        <p>
          "Copy each customer's questions into your chat. When you hear back, enter the answers here."
        </p>
      </hgroup>
      for bag in state.bags key bag.customer.id {
        questions = state.questions.get(bag.customer.id) else continue
        if not questions.is_empty() {
          <QuestionList customer={bag.customer} questions={questions}/>
        }
      }
    }
  </div>
}

view QuestionList(customer: Customer, questions: [Question]) {
  <section class="panel">
    <header>
      <Initials id={customer.id}/>
      <h3>{customer.name}</h3>
      <button class="primary" on.click={clipboard.copy_text(reply_to(customer.name, questions))}>
        <Icon name={icons.copy_icon}/>"Copy for {customer.name}"
      </button>
    </header>
    <ol>
      for question in questions
          key "{question.quote.message} {question.quote.start} {question.text}" {
        <QuestionCard customer={customer.id} question={question}/>
      }
    </ol>
  </section>
}

view QuestionCard(customer: Int, question: Question) {
  <li>
    <div class="said">
      <q>{question.quote.words}</q>
      match question.subject {
        :product(_) | :amount(_) => <span class="badge warning">"Off the list until answered"</span>
        :meaning => <span class="badge warning">"Not applied yet"</span>
        :assumption(_) => <span class="badge">"One package for now"</span>
        :condition => <span class="badge">"On the list for now"</span>
        :proposal => <span class="badge">"The earlier amount for now"</span>
        :repeat => <span class="badge">"The later amount for now"</span>
      }
    </div>
    <div class="asked">
      <p class="question">{question.text}</p>
      <div class="answers">
        if question.counted is some(product) {
          <CountForm customer={customer} question={question} product={product}/>
        }
        if not question.removable.is_empty() {
          <RemovalForm customer={customer} question={question}/>
        }
        for at, choice in question.choices key at {
          <button on.click={state.decide(customer, choice.quotes, choice.decision)}>
            {choice.label}
          </button>
        }
        if question.subject is :product(item) { <OtherProduct customer={customer} item={item}/> }
      </div>
    </div>
  </li>
}

view CountForm(customer: Int, question: Question, product: Product) {
  var count: PackageCount? = none
  live rest = question.rest.map(it => it.label()).join(" + ")

  fn save() {
    state.decide(customer, [question.quote], :packages(Packages {
      product: product.id,
      count: @count else return,
    }))
  }

  <form on.submit={save()}>
    <input
      inputmode="numeric"
      aria-label="How many of {product.name}"
      placeholder="How many"
      value={edit @count}
    />
    <button disabled={@count is none}>
      if @count is some(typed) { "Get {product.packages_label(typed)}" } else { "Get" }
      if not @rest.is_empty() { ", on top of the {@rest}" }
    </button>
  </form>
}

view RemovalForm(customer: Int, question: Question) {
  var ticked = List<Quote>()
  live chosen = question.removable.filter(it => @ticked.has(it.first_quote()))

  fn tick(first: Quote, is_ticked: Bool) {
    @ticked.retain(it => it != first)
    if is_ticked { @ticked.push(first) }
  }

  <form on.submit={state.decide(customer, [question.quote], taking_off(@chosen))}>
    <div class="removable" role="group" aria-label="Items to take off">
      for at, line in question.removable key at {
        <label>
          <input
            type="checkbox"
            checked={@ticked.has(line.first_quote())}
            on.change={tick(line.first_quote(), checked)}
          />
          {Name(line.item.name.full_label()).title()}
        </label>
      }
    </div>
    <button disabled={@chosen.is_empty()}>"Take off what's ticked"</button>
  </form>
}

view OtherProduct(customer: Int, item: Item) {
  var is_picking = false
  var is_adding = false

  <button class="ghost" on.click={@is_picking = true}>
    <Icon name={icons.search}/>"Another product"
  </button>
  if item.found is not :certain(_) {
    <button class="ghost" on.click={@is_adding = true}>
      <Icon name={icons.plus}/>"Add to the store"
    </button>
  }
  if @is_adding {
    <ProductForm
      key="new"
      id={none}
      first={ProductRow { name: item.name.title() }}
      on.close={@is_adding = false}
    />
  }
  if @is_picking {
    <ProductPicker customer={customer} item={item} on.close={@is_picking = false}/>
  }
}

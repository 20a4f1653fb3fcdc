// One field for words that go on the record, with its button beside it. A blank that's only spaces
// is left for the rules to refuse.
pub view ReasonForm(question: Str, button: Str, on.record: Text) {
  var words = ""

  <form class="reason" on.submit={on.record(@words)}>
    <label>
      {question}
      <input required autocomplete="off" value={edit @words}/>
    </label>
    <button>{button}</button>
  </form>
}

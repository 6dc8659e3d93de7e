import widgets/toasts
import ./views/columns { OrderBoard }

view Page() {
  <main class="page">
    <header class="masthead">
      <hgroup>
        <h1>"Shared Cost Order Board"</h1>
        <p>"Each support department passes its costs to the right. The order decides who pays."</p>
      </hgroup>
    </header>
    <OrderBoard/>
    <toasts.ToastList/>
  </main>
}

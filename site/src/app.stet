import site
import widgets/dialog
import widgets/toasts
import ./screens/bank_screen { BankScreen }

const config = site.Config { base: "./" }

view Page() {
  <main class="flow"><BankScreen/></main>
  <dialog.ConfirmDialog/>
  <toasts.ToastList/>
}

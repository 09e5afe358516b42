import ../rules/rival { Rival }

pub view Portrait(rival: Rival) {
  <svg viewBox="-24 -24 48 48" width="52" height="52" style.flex="none" aria-hidden="true">
    <circle r="24" fill="#fbd9c6"/>
    <path d="M-15 18.7Q0 5 15 18.7A24 24 0 0 1-15 18.7Z" fill="#ad3424"/>
    <circle cy="1" r="12" fill="#e9b48a"/>
    <path d="M-4.5 0v1M4.5 0v1" stroke="#2e2740" stroke-width="2.4" stroke-linecap="round"/>
    <path d="M-4 6.5Q0 10 4 6.5" fill="none" stroke="#8a4a32" stroke-width="1.3"/>
    match rival {
      :pip => <path
        d="M-13 0Q-15-13-4-13L-2-19L2-13L7-17L7-12Q15-9 13 0L8-6L3-4L-1-7L-7-4Z"
        fill="#c8631f"
      />
      :maud => <path d="M-13 6Q-17-15 0-15T13 6L20 9L15 14L11 7Q11-6 0-6T-13 6Z" fill="#3f7f52"/>
      :silas => {
        <path d="M-12 2Q-12 20 0 21Q12 20 12 2Q7 7 0 4Q-7 7-12 2Z" fill="#5b4030"/>
        <path d="M-21-4Q-17-9-11-9Q-10-19 0-19T11-9Q17-9 21-4Z" fill="#d3a238"/>
      }
      :granny => {
        <path d="M-13 2Q-15-11-5-13a6 6 0 1 1 10 0Q15-11 13 2Q8-3 0-7Q-8-3-13 2Z" fill="#9b98a8"/>
        for x in [-5, 5] {
          <circle cx={x} cy="1" r="4.2" fill="#fff5" stroke="#2e2740"/>
        }
      }
    }
  </svg>
}

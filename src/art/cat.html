<g stroke="#22204a" stroke-width=".5" stroke-linejoin="round" stroke-linecap="round">
  <path d="M13 0C21 -5 13 -12 17.5 -18.5C19.5 -21 22.5 -19 21 -16.5C18 -11.5 25 -6 19 0Z" fill="#f6a445"/>
  <path d="M-11 -12L-11.5 -24L-3.5 -19Q0 -19.8 3.5 -19L11.5 -24L11 -12C15 -3 8 0 0 0S-15 -3 -11 -12Z" fill="#f6a445"/>
  <path d="M-9.6 -15.5L-9.9 -21L-6 -18.3ZM9.6 -15.5L9.9 -21L6 -18.3Z" fill="#ffc6dd" stroke="none"/>
  <path d="M0 -18.3v3.5M-2.5 -18l.4 2.4M2.5 -18l-.4 2.4" stroke="#c96f1b" stroke-width=".9"/>
  <ellipse cy="-4.2" rx="5" ry="3.4" fill="#fff4e2" stroke="none"/>
  <circle cx="-5" cy="-10.5" r="2.4" fill="#fff"/>
  <circle cx="5" cy="-10.5" r="2.4" fill="#fff"/>
  <path d="M-5.7 -9.9v.2M4.3 -9.9v.2" stroke-width="2.4"/>
  <path d="M-1.2 -7h2.4L0 -5.6Z" fill="#e8609a"/>
  <path d="M-3 -4q2 1.5 3 -1.4q1 2.9 3 1.4M-7 -6l-8 -1.5M-7 -4.7l-8 .5M7 -6l8 -1.5M7 -4.7l8 .5" fill="none"/>
  <path d="M-13 1.5c-1 -5.5 8 -5.5 7 0ZM6 1.5c-1 -5.5 8 -5.5 7 0Z" fill="#f6a445"/>
  <path d="M-11.8 1.2v.5M-9.5 1.2v1M-7.2 1.2v.5M7.2 1.2v.5M9.5 1.2v1M11.8 1.2v.5" stroke-width="2.4"/>
</g>

<svg xmlns="http://www.w3.org/2000/svg" viewBox="-26 -44 54 54">
  <rect x="-26" y="-44" width="54" height="54" rx="11" fill="#0c1540"/>
  <path fill="#8c5029" d="M-7-15Q-18-22-20-36Q-16-39-12-37Q-10-28-3-23Z"/>
  <path fill="#c17c45" d="M-13-17C-12-25-4-26 0-27C3-35 16-34 16-24C16-12 9-5 0-5C-8-5-13-10-13-17Z"/>
  <path fill="#f6dcb4" d="M16-22C15-11 8-5 0-5C-4-5-7-6-9-8C2-8 7-21 16-22ZM15-27L24-25.5L15-23Z"/>
  <circle cx="10" cy="-26" r="2"/>
  <rect x="-20" y="-2" width="42" height="5" rx="2.5" fill="#a5d8ff"/>
</svg>

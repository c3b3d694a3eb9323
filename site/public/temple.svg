<svg xmlns="http://www.w3.org/2000/svg" viewBox="0 0 48 44">
  <path d="M10 18h28v22H10z" fill="#b3261e"/>
  <path d="M7 39h34v4H7z" fill="#a39485"/>
  <path d="M7 1q5 7 17 7t17-7q-1 6-5 9 4 5 12 3-2 7-9 7H9q-7 0-9-7 8 2 12-3-4-3-5-9z" fill="#d9922b"/>
  <circle cx="24" cy="5" r="2.5" fill="#b3261e"/>
</svg>

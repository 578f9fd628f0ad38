package main

func Example() {
	main()
	// Output:
	// == Without borrowing: 3 of 11 trays late
	//
	// arthroscopy B, due Mon 14:30, got scope tray 1 80 minutes late
	//   Mon 13:55  scope tray 1 was recalled after a failed test of the plasma unit
	//
	// hip B, due Mon 17:00, got hip tray 1 2580 minutes late
	//   Mon 11:05  hip tray 1 waited for its bone clamp, which was damaged in hip A
	//
	// hip C, due Tue 11:00, got hip tray 1 1845 minutes late
	//   Mon 11:05  hip tray 1 waited for its bone clamp, which was damaged in hip A
	//   Wed 12:00  hip tray 1 went out late for hip B
	//
	// == With borrowing: 4 of 11 trays late
	//
	// arthroscopy B, due Mon 14:30, got scope tray 1 80 minutes late
	//   Mon 13:55  scope tray 1 was recalled after a failed test of the plasma unit
	//
	// shoulder A, due Tue 09:00, got shoulder tray 1 45 minutes late
	//   Mon 14:30  shoulder tray 1 was opened for hip tray 1
	//   Mon 16:45  shoulder tray 1 waited for its bone clamp, which was lent to hip tray 1
	//   The borrowings behind it:
	//     Mon 14:30  hip tray 1 took bone clamp #8 from shoulder tray 1, as its own was damaged in hip A
	//
	// hip C, due Tue 11:00, got hip tray 1 105 minutes late
	//   Tue 08:05  hip tray 1 waited for its bone clamp, which was lent to shoulder tray 1
	//   The borrowings behind it:
	//     Mon 14:30  hip tray 1 took bone clamp #8 from shoulder tray 1, as its own was damaged in hip A
	//     Tue 07:45  shoulder tray 1 took bone clamp #8 from hip tray 1, as its own was lent to hip tray 1
	//
	// knee B, due Tue 14:00, got knee tray 1 30 minutes late
	//   Tue 11:05  knee tray 1 waited for its bone clamp, which was lent to hip tray 1
	//   The borrowings behind it:
	//     Mon 14:30  hip tray 1 took bone clamp #8 from shoulder tray 1, as its own was damaged in hip A
	//     Tue 07:45  shoulder tray 1 took bone clamp #8 from hip tray 1, as its own was lent to hip tray 1
	//     Tue 10:45  hip tray 1 took bone clamp #5 from knee tray 1, as its own was lent to shoulder tray 1
	//
	// == With borrowing: the list for theatre 1
	//
	// shoulder A started Tue 09:45
	//   Tue 09:00  waited for a shoulder tray
	//   The borrowings behind it:
	//     Mon 14:30  hip tray 1 took bone clamp #8 from shoulder tray 1, as its own was damaged in hip A
	//
	// hip C was cancelled Tue 12:30
	//   Tue 11:00  waited for shoulder A
	//   Tue 12:05  waited for a hip tray
	//   The borrowings behind it:
	//     Mon 14:30  hip tray 1 took bone clamp #8 from shoulder tray 1, as its own was damaged in hip A
	//     Tue 07:45  shoulder tray 1 took bone clamp #8 from hip tray 1, as its own was lent to hip tray 1
	//
	// hernia D started Tue 12:30
	//   Tue 11:30  waited for shoulder A
	//   Tue 12:05  waited for hip C
	//   The borrowings behind it:
	//     Mon 14:30  hip tray 1 took bone clamp #8 from shoulder tray 1, as its own was damaged in hip A
	//     Tue 07:45  shoulder tray 1 took bone clamp #8 from hip tray 1, as its own was lent to hip tray 1
	//
	// knee B started Tue 14:30
	//   Tue 14:00  waited for a knee tray
	//   The borrowings behind it:
	//     Mon 14:30  hip tray 1 took bone clamp #8 from shoulder tray 1, as its own was damaged in hip A
	//     Tue 07:45  shoulder tray 1 took bone clamp #8 from hip tray 1, as its own was lent to hip tray 1
	//     Tue 11:00  hip tray 1 took bone clamp #5 from knee tray 1, as its own was lent to shoulder tray 1
}

// Garage probes a made-up garage, and prints its price table and its oddities. With -compare, it
// prints what a change of tariff does to those.
package main

import (
	"bufio"
	"context"
	"flag"
	"fmt"
	"io"
	"os"
	"text/tabwriter"
	"time"

	"parking"
)

func main() {
	start := time.Date(2027, 1, 6, 0, 0, 0, 0, time.UTC)
	grid := parking.Grid{Start: start}
	span := flag.Duration("span", 24*time.Hour, "the time from the grid's start to its end")
	flag.DurationVar(&grid.Step, "step", 15*time.Minute, "the time between grid points")
	flag.DurationVar(&grid.LongestStay, "longest-stay", 0, "probe no longer stay (0 for no limit)")
	flag.DurationVar(&grid.ShortestLeg, "shortest-leg", 0, "split stays into no shorter legs")
	flag.IntVar(&grid.MostStays, "most-stays", 0, "refuse a grid with more stays (0 for 10000000)")
	compare := flag.Bool("compare", false, "compare the garage with one whose special rates begin earlier")
	flag.Parse()
	grid.End = start.Add(*span)

	command := run
	if *compare {
		command = runComparison
	}
	if err := command(os.Stdout, grid); err != nil {
		fmt.Fprintln(os.Stderr, err)
		os.Exit(1)
	}
}

func run(file io.Writer, grid parking.Grid) error {
	report, err := parking.Probe(context.Background(), grid, fee)
	if err != nil {
		return err
	}
	defer report.Close()

	table, err := report.Table()
	if err != nil {
		return err
	}
	groups, err := report.Groups()
	if err != nil {
		return err
	}

	out := bufio.NewWriter(file) // It keeps the first error of any write, for Flush to return.
	layout := layoutFor(grid)
	fmt.Fprintf(out, "Prices, for times on the %s grid only\n", length(grid.Step))
	if err := printTable(out, layout, table); err != nil {
		return err
	}
	fmt.Fprintf(out, "\nGroups of oddities, worst first: %d\n", len(groups))
	for _, group := range groups {
		printGroup(out, layout, group)
	}
	return out.Flush()
}

func printTable(out io.Writer, layout timeLayout, table []parking.Band) error {
	columns := tabwriter.NewWriter(out, 0, 0, 2, ' ', 0)
	fmt.Fprintln(columns, "entry\texit\tlength\tfee")
	for _, band := range table {
		fmt.Fprintf(columns, "%s\t%s\n", limits(layout, band), price(band))
	}
	return columns.Flush()
}

// limits returns a table's first three columns.
func limits(layout timeLayout, band parking.Band) string {
	return fmt.Sprintf("%s\t%s\t%s - %s",
		layout.times(band.FirstEntry, band.LastEntry), layout.times(band.FirstExit, band.LastExit),
		length(band.Shortest), length(band.Longest))
}

func price(band parking.Band) string {
	fee, err := band.Fee()
	if err != nil {
		return fmt.Sprintf("GAP (%v)", err)
	}
	return fee.String()
}

func printGroup(out io.Writer, layout timeLayout, group parking.Group) {
	fmt.Fprintf(out, "\nUp to %v saved by %v, where the best value is a fee of %v (stays affected: %d)\n",
		group.Worst.Saving, group.Kind, group.Bargain, group.Count)
	printOddity(out, layout, group.Worst)
}

func printOddity(out io.Writer, layout timeLayout, oddity parking.Oddity) {
	fmt.Fprintf(out, "  %s costs %v, but\n", layout.times(oddity.Stay.Entry, oddity.Stay.Exit), oddity.Stay.Fee)
	for _, stay := range oddity.Instead {
		fmt.Fprintf(out, "    %s costs %v\n", layout.times(stay.Entry, stay.Exit), stay.Fee)
	}
}

type timeLayout string

// layoutFor shows seconds and years only if the grid's times need them. The grid starts on a minute.
func layoutFor(grid parking.Grid) timeLayout {
	date, clock := "Jan 2", "15:04"
	if grid.End.Year() != grid.Start.Year() {
		date += " 2006"
	}
	if grid.Step%time.Minute != 0 {
		clock += ":05"
	}
	return timeLayout(date + " " + clock)
}

func (l timeLayout) times(from, to time.Time) string {
	return from.Format(string(l)) + " - " + to.Format(string(l))
}

func length(d time.Duration) string {
	if d%time.Minute != 0 {
		return d.String()
	}
	return fmt.Sprintf("%dh%02d", d/time.Hour, d%time.Hour/time.Minute)
}
